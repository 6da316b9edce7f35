// Bolts that were found loose: reporting them, and the master's accounting for them.
import icons { Icon }
import ../../share/bolts { loose_bolts_text }
import ../../src/loose_bolts
import ../../src/worksheet { ShownLooseBolts, Worksheet }
import ./layout { Field, FormButtons, FormDialog }

pub view LooseBoltsGroup(car: Worksheet) {
  if not car.loose_bolts.is_empty() {
    <section class="group" id="loose">
      <h2>"Loose bolts"</h2>
      <ul class="list">
        for found in car.loose_bolts {
          <LooseBoltsRow
            car_id={car.id}
            found={found}
            may_clear={car.viewer_is_master and car.closed_at is none}
          />
        }
      </ul>
    </section>
  }
}

pub view LooseBoltsRow(car_id: Text, found: ShownLooseBolts, may_clear: Bool) {
  var is_clearing = false
  live title = loose_bolts_text(found.count)

  <li class="piece-row">
    <span class="mark danger"><Icon name={icons.bolt}/></span>
    <div>
      <strong>{@title}</strong>
      <small>"{found.place} · found by {found.finder}"</small>
    </div>
    if may_clear {
      <button on.click={@is_clearing = true}>"Account for"</button>
    }
    if @is_clearing {
      <FormDialog title={@title} on.close={@is_clearing = false}>
        <form on.submit={await Server.loose_bolts.account_for(car_id, found.id, form)}>
          <Field label="Where do they belong?" name="remark" required autocomplete="off"/>
          <FormButtons submit="Clear them" on.cancel={@is_clearing = false}/>
        </form>
      </FormDialog>
    }
  </li>
}

pub view ReportLooseBolts(car: Worksheet) {
  var is_open = false

  if car.closed_at is none {
    <button on.click={@is_open = true}><Icon name={icons.bolt}/>"I found a loose bolt"</button>
  }
  if @is_open {
    <ReportDialog car_id={car.id} on.close={@is_open = false}/>
  }
}

view ReportDialog(car_id: Text, on.close) {
  <FormDialog title="Bolts with no home" on.close={on.close()}>
    <form
      on.submit={
        await Server.loose_bolts.report(car_id, form)
        on.close()
      }
    >
      <Field label="How many?" name="count" inputmode="numeric" value="1" required/>
      <Field
        label="Where?"
        name="place"
        placeholder="At the bottom of tray 4"
        required
        autocomplete="off"
      />
      <FormButtons submit="Tell the master" on.cancel={on.close()}/>
    </form>
  </FormDialog>
}
