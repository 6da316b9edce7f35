// One piece: what's known about it, and what can be done to it now.
import icons { Icon }
import widgets/dialog
import ../../src/worksheet { ShownPiece, Worksheet }
import ./history_lists { PieceHistory }
import ./inspection_form { Inspecting }
import ./late_saves { inner_forms }
import ./layout { PlaceTag, TrayTag }
import ./piece_actions { PieceActions }
import ./piece_editor { PieceEditor }
import ./piece_parts { InspectionBadge, MissingBadge, StatusBadge }
import ./piece_photo { PiecePhoto }
import ./refit_form { Refitting }
import ./settle_form { Settling }

pub view PieceDialog(car: Worksheet, piece: ShownPiece, on.close) {
  var is_correcting = false

  <dialog.Dialog class="piece-dialog" aria-label={piece.details.name} on.close={on.close()}>
    <div class="stack">
      <div class="dialog-title">
        <h2>{piece.details.name}</h2>
        <button class="icon ghost" aria-label="Close" on.click={on.close()}>
          <Icon name={icons.x}/>
        </button>
      </div>
      if @is_correcting {
        <PieceEditor car={car} piece={piece} on.close={@is_correcting = false}/>
      } else {
        <Overview car={car} piece={piece} on.close={on.close()}/>
        if car.closed_at is none {
          <PieceActions
            car={car}
            piece={piece}
            on.correct={@is_correcting = true}
            on.delete={on.close()}
          />
        }
        <PieceHistory car_id={car.id} number={piece.number}/>
      }
    </div>
  </dialog.Dialog>
}

view Overview(car: Worksheet, piece: ShownPiece, on.close) {
  live forms = inner_forms()

  fn close_after_save() {
    if @forms.are_closed { on.close() }
  }

  <div class="row">
    <TrayTag name={piece.details.tray}/>
    <PlaceTag place={car.trays.first_where(it => it.name == piece.details.tray)?.place else ""}/>
    <StatusBadge car={car} piece={piece}/>
    <InspectionBadge piece={piece}/>
    <MissingBadge missing={piece.missing}/>
    <small class="muted end">"Piece {piece.number}"</small>
  </div>
  if piece.remark is some(remark) {
    <p class="alert warning">"The master sent it back: “{remark}”"</p>
  }
  if not piece.details.note.is_blank() { <p class="note">{piece.details.note}</p> }
  <Settling car={car} piece={piece} forms={@forms} on.saved={close_after_save()}/>
  <Refitting car={car} piece={piece} on.saved={close_after_save()}/>
  <Inspecting car={car} piece={piece} forms={@forms} on.saved={close_after_save()}/>
  <PiecePhoto piece={piece} may_change={car.closed_at is none}/>
  <Facts car={car} piece={piece}/>
}

view Facts(car: Worksheet, piece: ShownPiece) {
  <dl class="facts">
    <dt>"Bolts"</dt>
    <dd>
      if piece.bolts_in is some(count) {
        "{count} of {piece.details.bolts} in"
      } else {
        "{piece.details.bolts}"
      }
    </dd>
    <Neighbors car={car} label="Goes on after" pieces={piece_parts.under(car, piece)}/>
    <Neighbors car={car} label="Covered by" pieces={piece_parts.over(car, piece)}/>
  </dl>
}

view Neighbors(car: Worksheet, label: Str, pieces: List<ShownPiece>) {
  if not pieces.is_empty() {
    <dt>{label}</dt>
    <dd>
      for piece in pieces {
        <p class="row"><span>{piece.details.name}</span> <StatusBadge car={car} piece={piece}/></p>
      }
    </dd>
  }
}
