// The top of a car's screen: which car it is, how far the job has got, and its next step.
import widgets/dialog
import widgets/relative_time { RelativeTime }
import ../../src/cars
import ../../src/worksheet { Worksheet }
import ./layout { Plate }
import ./loose_bolts_list { ReportLooseBolts }

pub view CarHeader(car: Worksheet) {
  <header>
    <hgroup>
      <h1 class="row"><Plate text={car.details.plate}/>{car.details.vehicle}</h1>
      <p>"{car.details.job} · came in " <RelativeTime at={car.booked_at} is_past={true}/></p>
    </hgroup>
    <div class="row">
      <ReportLooseBolts car_id={car.id}/>
      if car.stage is :teardown { <FinishTeardown car={car}/> }
    </div>
  </header>
}

view FinishTeardown(car: Worksheet) {
  <button
    on.click={
      detail = "Pieces can then go back on, and only the master can change a bolt count."
      if await dialog.confirm(
        "Is the teardown finished?",
        detail: detail,
        accept: "Yes, it's finished",
      ) {
        await Server.cars.finish_teardown(car.id)
      }
    }
  >
    "Finish the teardown"
  </button>
}

pub view Figures(car: Worksheet) {
  live tally = car.tally

  <dl class="stats figures">
    if car.stage is :teardown and @tally.bolts_left_over == 0 {
      <div><dt>"Pieces off"</dt><dd>"{@tally.pieces}"</dd></div>
      <div><dt>"Bolts out"</dt><dd>"{@tally.bolts}"</dd></div>
    } else {
      <div>
        <dt>"Pieces on"</dt><dd>"{@tally.pieces_on}" <small>" of {@tally.pieces}"</small></dd>
      </div>
      <div><dt>"Bolts in"</dt><dd>"{@tally.bolts_in}" <small>" of {@tally.bolts}"</small></dd></div>
      <div>
        <dt>"Left over"</dt>
        <dd class.danger={@tally.bolts_left_over > 0}>"{@tally.bolts_left_over}"</dd>
      </div>
    }
  </dl>
}
