// The form for checking a tray.
import calls { Seen }
import icons { Icon }
import widgets/toasts
import ../../src/shown_trays { ShownTray, TrayPiece }
import ../../src/trays
import ./late_saves { presence }
import ./layout { Field, FormButtons, FormDialog }

pub view CheckButton(label: Str, on.click) {
  <button aria-label={label} on.click={on.click()}><Icon name={icons.list_checks}/>"Check"</button>
}

// `tray` is the tray as it was when the form was opened, and mustn't follow later changes. The
// server can then tell if the counts are out of date.
pub view CheckDialog(plate: Str, tray: ShownTray, on.close) {
  // After a late save (late_saves.stet), doing nothing isn't enough here. The word about extra
  // bolts is shown in this dialog, so if that has gone, it has to come as a notice.
  live this_dialog = presence()
  var extra_bolts = 0

  <FormDialog title="Check tray {tray.name} of {plate}" on.close={on.close()}>
    if @extra_bolts > 0 {
      <p class="alert warning" role="status">{extra_bolts_notice(@extra_bolts)}</p>
      <footer><button class="primary" autofocus on.click={on.close()}>"Done"</button></footer>
    } else {
      // An earlier count mustn't come back, or nobody would count.
      <form
        data-never-store=""
        on.submit={
          // allow(unchecked-edit): No refresh changes `tray`, which is a copy.
          @extra_bolts = await Server.trays.check(Seen.of(tray.ref), form)
          if @extra_bolts == 0 {
            toasts.show("Tray {tray.name} is checked.", kind: :success)
            on.close()
          } else if not @this_dialog.is_drawn {
            toasts.show(extra_bolts_notice(@extra_bolts), kind: :warning, duration: 0s)
          }
        }
      >
        for piece in tray.pieces { <Questions piece={piece}/> }
        <FormButtons submit="Save the check" on.cancel={on.close()}/>
      </form>
    }
  </FormDialog>
}

fn extra_bolts_notice(count: Int) -> Text {
  "The check is saved. Take the {count.with_noun("extra bolt", "extra bolts")} to the master."
}

view Questions(piece: TrayPiece) {
  <div class="work questions" role="group" aria-label={piece.name}>
    <h3>{piece.name}</h3>
    <input type="hidden" name="findings[{piece.number}].number" value={piece.number}/>
    if piece.is_looked_for {
      <fieldset name="findings[{piece.number}].is_there">
        <legend>"Is it there?"</legend>
        <div class="row">
          for (answer, label) in [("true", "Yes"), ("false", "No")] key answer {
            <label>
              <input type="radio" name="findings[{piece.number}].is_there" value={answer} required/>
              {label}
            </label>
          }
        </div>
      </fieldset>
    } else if piece.is_on {
      <p class="muted">"It's on the car, so count only the bolts in the tray."</p>
    } else {
      <p class="muted">"It needs a new part, so count only its bolts."</p>
    }
    <Field
      label="Bolts found"
      name="findings[{piece.number}].bolts"
      inputmode="numeric"
      required
      autocomplete="off"
    />
  </div>
}
