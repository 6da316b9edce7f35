// The top of a car's screen: which car it is, how far the job has got, and its next step.
import calls
import icons { Icon }
import locale
import widgets/dialog
import widgets/relative_time { RelativeTime }
import ../../src/car { Owner }
import ../../src/cars
import ../../src/closing
import ../../src/worksheet { Worksheet }
import ./car_menu { CarMenu }
import ./layout { Plate }
import ./loose_bolts_list { ReportLooseBolts }
import ./words

pub view CarHeader(car: Worksheet) {
  live decision = calls.deciding_on(car.ref)

  <header>
    <hgroup>
      <h1 class="row"><Plate text={car.details.plate}/>{car.details.vehicle}</h1>
      <p>"{car.details.job} · came in " <RelativeTime at={car.booked_at} is_past={true}/></p>
      if car.owner is some(owner) and owner != (Owner {}) { <OwnerLine owner={owner}/> }
    </hgroup>
    <div class="row">
      <ReportLooseBolts car={car}/>
      if car.stage is :teardown and not car.pieces.is_empty() { <FinishTeardown car={car}/> }
      if car.viewer_is_master and car.is_ready_to_sign_off { <SignOffButton car={car}/> }
      <CarMenu car={car}/>
      if car.viewer_is_master and car.closed_at is not none {
        <button on.click={await Server.closing.reopen(@decision.seen)}>"Reopen the job"</button>
      }
    </div>
  </header>
  if car.closed_at is some(closed_at) {
    <p class="alert" class.success={car.stage is :signed_off}>
      "{words.stage(car.stage)} on {locale.moment_date(closed_at)}. This record can no longer be changed. "
      if car.viewer_is_master {
        "If a bolt from this car is found, reopen the job to report it."
      } else {
        "If you find a bolt from this car, take it to the master."
      }
    </p>
  }
}

pub view SignOffButton(car: Worksheet) {
  live decision = calls.deciding_on(car.ref)

  <button class="primary" on.click={await Server.closing.sign_off(@decision.seen)}>
    <Icon name={icons.badge_check}/>"Sign off"
  </button>
}

view OwnerLine(owner: Owner) {
  <p class="owner screen-only">
    {owner.name}
    if not owner.name.is_blank() and not owner.phone.is_blank() { " · " }
    if not owner.phone.is_blank() {
      <a href="tel:{owner.phone.replace(" ", "")}">{owner.phone}</a>
    }
  </p>
}

view FinishTeardown(car: Worksheet) {
  live decision = calls.deciding_on(car.ref)

  fn finish() {
    question = "Is the teardown finished?"
    detail = "Pieces can then go back on, and only the master can change a bolt count."
    if await dialog.confirm(question, detail: detail, accept: "Yes, it's finished") {
      await Server.cars.finish_teardown(@decision.seen)
    }
  }

  <button on.click={await finish()}><Icon name={icons.flag}/>"Finish the teardown"</button>
}

pub view Figures(car: Worksheet) {
  live tally = car.tally

  <dl class="stats figures">
    if car.stage is :teardown and @tally.bolts_left_over == 0 {
      <div><dt>"Pieces off"</dt><dd>"{@tally.pieces}"</dd></div>
      <div><dt>"Bolts out"</dt><dd>"{@tally.bolts}"</dd></div>
    } else {
      <div>
        <dt>"Pieces on"</dt>
        <dd>"{@tally.pieces_on}" <span class="of">" of {@tally.pieces}"</span></dd>
      </div>
      <div>
        <dt>"Bolts in"</dt><dd>"{@tally.bolts_in}" <span class="of">" of {@tally.bolts}"</span></dd>
      </div>
      <div>
        <dt>"Left over"</dt>
        <dd class.danger={@tally.bolts_left_over > 0}>"{@tally.bolts_left_over}"</dd>
      </div>
    }
    <MissingFigure count={@tally.pieces_missing + @tally.bolts_missing}/>
  </dl>
}

pub view MissingFigure(count: Int) {
  if count > 0 {
    <div><dt>"Missing"</dt><dd class="danger">"{count}"</dd></div>
  }
}
