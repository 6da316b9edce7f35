// The form that puts a piece back on, or puts more of its bolts in.
import calls { Seen }
import widgets/toasts
import ../../src/access { PieceRef }
import ../../src/pieces
import ../../src/reassembly
import ../../src/settling
import ../../src/trays
import ../../src/worksheet { ShownPiece, Worksheet }
import ./bolt_counter { BoltCounter }
import ./words

data Refit { seen: Seen<PieceRef>, bolts_in: Int }

// A refit can take its own form away, so it's saved here.
pub view Refitting(car: Worksheet, piece: ShownPiece, on.saved) {
  fn save(refit: Refit) {
    await Server.reassembly.refit(refit.seen, refit.bolts_in)
    on.saved()
  }

  if car.stage is :reassembly and piece.status is :ready | :short_of_bolts {
    <RefitForm piece={piece} on.refit={await save(value)}/>
  }
}

// The count starts from the bolts that are in, and not from all of them, so that someone counts.
view RefitForm(piece: ShownPiece, on.refit: Refit) {
  live decision = calls.deciding_on(piece.ref)
  live already_in = piece.bolts_in else 0
  var counted = 0
  live most = piece.details.bolts - piece.missing.bolts
  live bolts_in = @counted.clamp(@already_in, @most)
  live lacking = describe_lacking(@most - @bolts_in, piece.missing.bolts)

  // A count is of the piece as it stood, so it doesn't outlast taking it off, a recount or a change
  // in what's missing. But it does allow for whatever was pressed before this form was opened.
  live bolts = (piece.bolts_in, piece.details.bolts, piece.missing.bolts)
  live is_being_saved = has_bolts_on_their_way(piece)

  task count_afresh {
    await until not @is_being_saved
    loop {
      counted_from = @bolts
      await until @bolts != counted_from
      @counted = 0
    }
  }

  <form
    class="work"
    on.submit={
      news = if @lacking is some(lacking) { "has {lacking}" } else { "is back on" }
      kind: toasts.Kind = if @lacking is none { :success } else { :info }
      await on.refit(Refit { seen: @decision.seen, bolts_in: @bolts_in })
      toasts.show("{piece.details.name} {news}.", kind: kind)
    }
  >
    if piece.details.bolts > 0 {
      <BoltCounter
        total={piece.details.bolts}
        least={@already_in}
        most={@most}
        count={@bolts_in}
        on.change={@counted = value}
      />
    }
    <button class.primary={@bolts_in == @most} disabled={piece.bolts_in == @bolts_in}>
      if piece.bolts_in is none { "Refit" } else { "Save" }
      if @lacking is some(lacking) {
        " with {lacking}"
      } else if piece.details.bolts > 0 {
        " with every bolt in"
      }
    </button>
  </form>
}

// Whether this page has sent a save that may change a piece's bolts, and has had no answer yet.
// Such a late save would clear a newer count through the piece itself, with no handler called, so
// the rule in late_saves.stet can't stop it. List any new save that changes a piece's bolts here.
fn has_bolts_on_their_way(piece: ShownPiece) -> Bool {
  PieceRef { car_id, number, .. } = piece.ref
  Server.reassembly.refit.pending.any(it => it.args.seen.value == piece.ref)
    or Server.reassembly.take_off.pending.any(it => it.args.seen.value == piece.ref)
    or Server.settling.settle.pending.any(it => it.args.seen.value == piece.missing_ref)
    or Server.pieces.correct.pending.any(
      it => it.args.car_id == car_id and it.args.number == number
    )
    or Server.trays.check.pending.any(it => {
      it.args.seen.value.car_id == car_id and it.args.seen.value.name == piece.details.tray
    })
}

fn describe_lacking(left_over: Int, missing: Int) -> Text? {
  match (left_over, missing) {
    (0, 0) => none
    (_, 0) => "{words.bolts(left_over)} left over"
    (0, _) => "{words.bolts(missing)} missing"
    else => "{words.bolts(left_over)} left over and {missing} missing"
  }
}
