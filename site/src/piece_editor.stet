// The form that corrects what was recorded about a piece.
import editing { Draft }
import ../../src/pieces
import ../../src/worksheet { ShownPiece, Worksheet }
import ./cover_picker { CoverPicker }
import ./layout { Field, FormButtons }

pub view PieceEditor(car: Worksheet, piece: ShownPiece, on.close) {
  var draft = Draft.of(piece.details)
  var search = ""
  live is_count_fixed = car.stage is not :teardown and not car.viewer_is_master

  <form
    edits={edit @draft}
    key={piece.number}
    on.submit={
      cover_picker.check_all_chosen(@search)
      await Server.pieces.correct(car.id, piece.number, form)
      on.close()
    }
  >
    <Field label="Name" value={edit @draft.name} required autofocus/>
    <div class="pair">
      <Field label="Its tray" value={edit @draft.tray} required/>
      <Field
        label="Its bolts"
        inputmode="numeric"
        value={edit @draft.bolts}
        readonly={@is_count_fixed}
        required
      />
    </div>
    if @is_count_fixed {
      <p class="muted">"The teardown is finished, so only the master can change the count."</p>
    }
    <CoverPicker
      id="covers"
      label="Covered by"
      pieces={car.pieces.filter(other => other.number != piece.number)}
      chosen={@draft.covered_by.value() else []}
      search={edit @search}
      on.change={@draft.covered_by.set(value)}
    />
    <label>"Its note" <textarea value={edit @draft.note}></textarea></label>
    <FormButtons submit="Save" on.cancel={on.close()}/>
  </form>
}
