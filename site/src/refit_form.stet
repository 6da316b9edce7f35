// The form that puts a piece back on, or puts more of its bolts in.
import calls
import widgets/toasts
import ../../src/reassembly
import ../../src/worksheet { ShownPiece }
import ./bolt_counter { BoltCounter }
import ./words

// The count starts from the bolts that are in, and not from all of them, so that someone counts.
pub view RefitForm(piece: ShownPiece, on.done) {
  live decision = calls.deciding_on(piece.ref)
  live already_in = piece.bolts_in else 0
  var counted = 0
  live bolts_in = @counted.clamp(@already_in, piece.details.bolts)
  live left_over = piece.details.bolts - @bolts_in

  // A count is of the piece as it stood, so it doesn't outlast taking it off or a recount.
  task count_afresh {
    restart on (piece.bolts_in, piece.details.bolts)

    @counted = 0
  }

  <form
    class="work"
    on.submit={
      news = if @left_over == 0 { "is back on" } else { "has {words.bolts(@left_over)} left over" }
      kind: toasts.Kind = if @left_over == 0 { :success } else { :info }
      await Server.reassembly.refit(@decision.seen, @bolts_in)
      toasts.show("{piece.details.name} {news}.", kind: kind)
      await on.done()
    }
  >
    if piece.details.bolts > 0 {
      <BoltCounter
        total={piece.details.bolts}
        least={@already_in}
        count={@bolts_in}
        on.change={@counted = value}
      />
    }
    <button class.primary={@left_over == 0} disabled={piece.bolts_in == @bolts_in}>
      if piece.bolts_in is none { "Refit" } else { "Save" }
      if @left_over > 0 {
        " with {words.bolts(@left_over)} left over"
      } else if piece.details.bolts > 0 {
        " with every bolt in"
      }
    </button>
  </form>
}
