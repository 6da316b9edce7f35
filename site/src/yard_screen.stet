// The first screen has a card for each car that's in the yard.
import icons { Icon }
import router
import widgets/relative_time { RelativeTime }
import ../../share/practice_plate { practice_plate }
import ../../src/cars { ListedCar }
import ./layout { Field, FormButtons, FormDialog, Plate, Shell }
import ./words
import ../../src/account
import ../../src/practice

view YardScreen() at "/" in Shell {
  live in_yard = await Server.cars.in_yard()
  live me = await Server.account.me()
  var is_booking = false

  fn add_practice_engine() {
    id = await Server.practice.add_engine()

    // This save has no dialog, so the rule in late_saves.stet can't tell if it's late. Leaving the
    // yard would close a booking form that has been opened since.
    if not @is_booking { router.push("/cars/{id}") }
  }

  <title>"The yard"</title>
  <header>
    <h1>"The yard"</h1>
    <div class="row">
      if @me.is_master and not @in_yard.any(car => car.details.plate == practice_plate) {
        <button class="ghost" on.click={await add_practice_engine()}>
          "Add a practice engine"
        </button>
      }
      <button class="primary" on.click={@is_booking = true}>
        <Icon name={icons.plus}/>"Book in a car"
      </button>
    </div>
  </header>
  if @in_yard.is_empty() {
    <div class="empty">
      <Icon name={icons.car_front}/>
      <h2>"No cars in the yard"</h2>
      <p>"Book a car in before the first bolt comes off."</p>
    </div>
  }
  <ul class="cards">
    for car in @in_yard { <CarCard car={car}/> }
  </ul>
  if @is_booking {
    <BookingDialog on.close={@is_booking = false} on.book={router.push("/cars/{value}")}/>
  }
}

view CarCard(car: ListedCar) {
  live tally = car.tally
  live pieces = car.tally.pieces.with_noun("piece", "pieces")

  <li class="card car-card">
    <Plate text={car.details.plate}/>
    <hgroup>
      <h2><a class="stretched" href="/cars/{car.id}">{car.details.vehicle}</a></h2>
      <p>{car.details.job}</p>
    </hgroup>
    <div class="row"><Needs car={car}/></div>
    <div class="card-foot">
      if car.stage is :reassembly {
        <progress
          aria-label="Pieces on"
          value={@tally.pieces_on}
          max={max(1, @tally.pieces)}
        ></progress>
        <span class="count">"{@tally.pieces_on} of {@pieces} on"</span>
      } else {
        <span class="count">"{@pieces} off, {words.bolts(@tally.bolts).lower_ascii()}"</span>
      }
      <span class="muted">"Came in " <RelativeTime at={car.booked_at} is_past={true}/></span>
    </div>
  </li>
}

// What can be done on a car, and what holds it up.
view Needs(car: ListedCar) {
  live tally = car.tally

  if car.stage is :teardown {
    <span class="badge">{words.stage(car.stage)}</span>
  } else if car.is_ready_to_sign_off {
    <span class="badge success">"Ready to sign off"</span>
  } else if @tally.ready > 0 {
    <span class="badge primary">"{@tally.ready} can go back"</span>
  }
  if @tally.to_inspect > 0 {
    <span class="badge warning">"{@tally.to_inspect} for the master"</span>
  }
  if @tally.parts_to_come > 0 {
    <span class="badge on-order">
      "{@tally.parts_to_come.with_noun("new part", "new parts")} to come"
    </span>
  }
  if @tally.bolts_left_over > 0 {
    <span class="badge danger">"{words.bolts(@tally.bolts_left_over)} left over"</span>
  }
  if words.all_missing(@tally) is some(text) { <span class="badge danger">{text}</span> }
}

view BookingDialog(on.close, on.book: Text) {
  <FormDialog title="New car" on.close={on.close()}>
    <form
      on.submit={
        id = await Server.cars.book_in(form)
        on.book(id)
      }
    >
      <Field
        label="Number plate"
        name="plate"
        placeholder="GR 4521-09"
        required
        autocomplete="off"
      />
      <Field label="Make and model" name="vehicle" placeholder="Toyota Corolla" required/>
      <Field label="Job" name="job" placeholder="Head gasket" required/>
      <FormButtons submit="Book in" on.cancel={on.close()}/>
    </form>
  </FormDialog>
}
