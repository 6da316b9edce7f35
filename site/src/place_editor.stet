// The form that says where a tray is kept.
import editing { Draft }
import icons { Icon }
import ../../src/shown_trays { ShownTray }
import ../../src/trays
import ./layout { Field, FormButtons, FormDialog }

pub view PlaceButton(tray: ShownTray, on.click) {
  <button aria-label="Place of tray {tray.name}" on.click={on.click()}>
    <Icon name={icons.map_pin}/>"Place"
  </button>
}

pub view PlaceEditor(car_id: Text, tray: ShownTray, on.close) {
  var draft = Draft.of(tray.place)

  <FormDialog title="Tray {tray.name}" on.close={on.close()}>
    <form
      edits={edit @draft}
      key={tray.name}
      on.submit={
        await Server.trays.set_place(car_id, tray.name, form)
        on.close()
      }
    >
      <Field
        label="Where is it kept?"
        value={edit @draft}
        placeholder="Store, top shelf"
        autofocus
      />
      <p class="muted">"Leave this blank if it has no place."</p>
      <FormButtons submit="Save" on.cancel={on.close()}/>
    </form>
  </FormDialog>
}
