// One piece: what's known about it, and what can be done to it now.
import calls
import icons { Icon }
import widgets/dialog
import widgets/toasts
import ../../src/reassembly
import ../../src/worksheet { ShownPiece, Worksheet }
import ./bolt_counter { BoltCounter }
import ./inspection_form { InspectionForm }
import ./layout { TrayTag }
import ./piece_parts { InspectionBadge, StatusBadge }
import ./words
import ../../src/inspections

pub view PieceDialog(car: Worksheet, piece: ShownPiece, on.close) {
  <dialog.Dialog class="piece-dialog" aria-label={piece.details.name} on.close={on.close()}>
    <div class="stack">
      <div class="dialog-title">
        <h2>{piece.details.name}</h2>
        <button class="icon ghost" aria-label="Close" on.click={on.close()}>
          <Icon name={icons.x}/>
        </button>
      </div>
      <div class="row">
        <TrayTag name={piece.details.tray}/>
        <StatusBadge piece={piece}/>
        <InspectionBadge piece={piece}/>
      </div>
      if piece.remark is some(remark) {
        <p class="alert warning">"The master sent it back: “{remark}”"</p>
      }
      if not piece.details.note.is_blank() { <p class="note">{piece.details.note}</p> }
      if car.stage is :reassembly and piece.status is :ready | :short_of_bolts {
        <RefitForm piece={piece} on.done={on.close()}/>
      }
      if car.is_master and piece.status is :awaits_inspection {
        <InspectionForm piece={piece} on.done={on.close()}/>
      }
      <Facts car={car} piece={piece}/>
      <Actions car={car} piece={piece}/>
    </div>
  </dialog.Dialog>
}

// The count starts from the bolts that are in, and not from all of them, so that someone counts.
view RefitForm(piece: ShownPiece, on.done) {
  live decision = calls.deciding_on(piece.ref)
  live already_in = piece.bolts_in else 0
  var counted = 0
  live bolts_in = @counted.clamp(@already_in, piece.details.bolts)
  live left_over = piece.details.bolts - @bolts_in

  <form
    class="work"
    on.submit={
      news = if @left_over == 0 { "is back on" } else { "has {words.bolts(@left_over)} left over" }
      kind: toasts.Kind = if @left_over == 0 { :success } else { :info }
      await Server.reassembly.refit(@decision.seen, @bolts_in)
      toasts.show("{piece.details.name} {news}.", kind: kind)
      await on.done()
    }
  >
    if piece.details.bolts > 0 {
      <BoltCounter
        total={piece.details.bolts}
        least={@already_in}
        count={@bolts_in}
        on.change={@counted = value}
      />
    }
    <button class="primary" disabled={piece.bolts_in == @bolts_in}>
      if piece.bolts_in is none { "Refit" } else { "Save" }
      if @left_over > 0 {
        " with {words.bolts(@left_over)} left over"
      } else if piece.details.bolts > 0 {
        " with every bolt in"
      }
    </button>
  </form>
}

view Facts(car: Worksheet, piece: ShownPiece) {
  <dl class="facts">
    <dt>"Bolts"</dt>
    <dd>
      if piece.bolts_in is some(count) {
        "{count} of {piece.details.bolts} in"
      } else {
        "{piece.details.bolts}"
      }
    </dd>
    <Neighbors label="Goes on after" pieces={piece_parts.under(car, piece)}/>
    <Neighbors label="Covered by" pieces={piece_parts.over(car, piece)}/>
  </dl>
}

view Neighbors(label: Str, pieces: List<ShownPiece>) {
  if not pieces.is_empty() {
    <dt>{label}</dt>
    <dd>
      for piece in pieces {
        <p class="row"><span>{piece.details.name}</span> <StatusBadge piece={piece}/></p>
      }
    </dd>
  }
}

view Actions(car: Worksheet, piece: ShownPiece) {
  live decision = calls.deciding_on(piece.ref)
  live is_covered = piece_parts.over(car, piece).any(cover => cover.bolts_in is not none)

  <div class="row actions">
    if car.is_master and piece.inspection is :not_wanted and not @is_covered {
      <button on.click={await Server.inspections.mark(@decision.seen)}>
        <Icon name={icons.eye}/>"Mark for inspection"
      </button>
    }
    if car.is_master and piece.inspection is :awaited {
      <button on.click={await Server.inspections.call_off(@decision.seen)}>
        <Icon name={icons.eye_off}/>"Call off the inspection"
      </button>
    }
    if piece.bolts_in is not none and not @is_covered {
      <button
        on.click={
          detail = "It goes back in tray {piece.details.tray}, with its bolts."
          if await dialog.confirm(
            "Take {piece.details.name} off again?",
            detail: detail,
            accept: "Take it off",
          ) {
            await Server.reassembly.take_off(@decision.seen)
          }
        }
      >
        <Icon name={icons.undo_2}/>"Take off again"
      </button>
    }
  </div>
}
