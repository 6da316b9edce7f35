// The forms that change which car this is, and whom to call about it.
import editing { Draft }
import ../../src/car { Owner }
import ../../src/cars
import ../../src/owners
import ../../src/worksheet { Worksheet }
import ./layout { Field, FormButtons, FormDialog }

pub view CarEditor(car: Worksheet, on.close) {
  var draft = Draft.of(car.details)

  <FormDialog title="This car" on.close={on.close()}>
    <form
      edits={edit @draft}
      key={car.id}
      on.submit={
        await Server.cars.update(car.id, form)
        on.close()
      }
    >
      <Field label="Number plate" value={edit @draft.plate} required/>
      <Field label="Make and model" value={edit @draft.vehicle} required/>
      <Field label="Job" value={edit @draft.job} required/>
      <FormButtons submit="Save" on.cancel={on.close()}/>
    </form>
  </FormDialog>
}

pub view OwnerEditor(car_id: Text, owner: Owner, on.close) {
  var draft = Draft.of(owner)

  <FormDialog title="The owner" on.close={on.close()}>
    // Phones are lent round a yard, so this typing isn't kept on the device.
    <form
      edits={edit @draft}
      key={car_id}
      data-never-store=""
      on.submit={
        await Server.owners.update(car_id, form)
        on.close()
      }
    >
      <Field label="Owner's name" value={edit @draft.name} autocomplete="off"/>
      <Field label="Phone" type="tel" value={edit @draft.phone} autocomplete="off"/>
      <p class="muted">"Apprentices can't see this."</p>
      <FormButtons submit="Save" on.cancel={on.close()}/>
    </form>
  </FormDialog>
}
