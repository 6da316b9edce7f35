// The form that puts a piece back on, or puts more of its bolts in.
import calls
import widgets/toasts
import ../../src/reassembly
import ../../src/worksheet { ShownPiece }
import ./bolt_counter { BoltCounter }
import ./words

// The count starts from the bolts that are in, and not from all of them, so that someone counts.
pub view RefitForm(piece: ShownPiece, on.done) {
  live decision = calls.deciding_on(piece.ref)
  live already_in = piece.bolts_in else 0
  var counted = 0
  live most = piece.details.bolts - piece.missing.bolts
  live bolts_in = @counted.clamp(@already_in, @most)
  live lacking = describe_lacking(@most - @bolts_in, piece.missing.bolts)

  // A count is of the piece as it stood, so it doesn't outlast taking it off, a recount or a change
  // in what's missing.
  task count_afresh {
    restart on (piece.bolts_in, piece.details.bolts, piece.missing.bolts)

    @counted = 0
  }

  <form
    class="work"
    on.submit={
      news = if @lacking is some(lacking) { "has {lacking}" } else { "is back on" }
      kind: toasts.Kind = if @lacking is none { :success } else { :info }
      await Server.reassembly.refit(@decision.seen, @bolts_in)
      toasts.show("{piece.details.name} {news}.", kind: kind)
      await on.done()
    }
  >
    if piece.details.bolts > 0 {
      <BoltCounter
        total={piece.details.bolts}
        least={@already_in}
        most={@most}
        count={@bolts_in}
        on.change={@counted = value}
      />
    }
    <button class.primary={@bolts_in == @most} disabled={piece.bolts_in == @bolts_in}>
      if piece.bolts_in is none { "Refit" } else { "Save" }
      if @lacking is some(lacking) {
        " with {lacking}"
      } else if piece.details.bolts > 0 {
        " with every bolt in"
      }
    </button>
  </form>
}

fn describe_lacking(left_over: Int, missing: Int) -> Text? {
  match (left_over, missing) {
    (0, 0) => none
    (_, 0) => "{words.bolts(left_over)} left over"
    (0, _) => "{words.bolts(missing)} missing"
    else => "{words.bolts(left_over)} left over and {missing} missing"
  }
}
