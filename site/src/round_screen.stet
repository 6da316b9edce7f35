// The master's round: inspections, leftover bolts, what's missing and finished cars.
import calls
import icons { Icon }
import router
import ../../src/round
import ../../src/worksheet { Worksheet }
import ./car_header { MissingFigure, SignOffButton }
import ./layout { Plate, Shell }
import ./loose_bolts_list { LooseBoltsRow }
import ./piece_dialog { PieceDialog }
import ./piece_parts { HoldingUp, PieceRow, ShortOfBolts }
import ./words

view RoundScreen(car: Text = "", piece: Int? = none) at "/round" in Shell {
  live stops = await Server.round.cars()
  live left_over = @stops.sum(stop => stop.tally.bolts_left_over)

  <title>"Your round"</title>
  <h1>"Your round"</h1>
  <dl class="stats figures">
    <div><dt>"To inspect"</dt><dd>"{@stops.sum(stop => stop.tally.to_inspect)}"</dd></div>
    <div><dt>"Bolts left over"</dt><dd class.danger={@left_over > 0}>"{@left_over}"</dd></div>
    <MissingFigure
      count={@stops.sum(stop => stop.tally.pieces_missing + stop.tally.bolts_missing)}
    />
    <div><dt>"To sign off"</dt><dd>"{@stops.count(stop => stop.is_ready_to_sign_off)}"</dd></div>
  </dl>
  if @stops.is_empty() {
    <div class="empty">
      <Icon name={icons.clipboard_check}/>
      <h2>"Nothing needs you"</h2>
      <p>"To inspect a piece before it's covered, open it on its car and mark it."</p>
    </div>
  }
  for stop in @stops key stop.id { <Stop car={stop}/> }
  if piece is some(number) {
    <OpenPiece key={(car, number)} stops={@stops} car_id={car} number={number}/>
  }
}

// This stays open even if a late save takes its car off the round. It opens from the round's own
// copy of the car, since no query is answered while a save is on its way.
view OpenPiece(stops: List<Worksheet>, car_id: Text, number: Int) {
  live fetched = Server.worksheet.of_car(car_id)
  live latest = calls.keep_previous(stops.first_where(stop => stop.id == car_id) else @fetched)

  if @latest.value is some(car)
      and car.pieces.first_where(it => it.number == number) is some(open) {
    <PieceDialog car={car} piece={open} on.close={router.return_to("/round")}/>
  }
}

view Stop(car: Worksheet) {
  live coming =
    car.pieces.filter(it => it.inspection is :awaited and it.status is not :awaits_inspection)

  <section class="group stop">
    <h2><Plate text={car.details.plate}/><a href="/cars/{car.id}">{car.details.vehicle}</a></h2>
    <ul class="list">
      for piece in piece_parts.with_status(car, :awaits_inspection) {
        <PieceRow car={car} piece={piece}><HoldingUp car={car} piece={piece}/></PieceRow>
      }
      for piece in piece_parts.with_status(car, :short_of_bolts) {
        <PieceRow car={car} piece={piece}><ShortOfBolts piece={piece}/></PieceRow>
      }
      // One that has bolts left over too is above.
      for piece in piece_parts.with_anything_missing(car) if piece.status is not :short_of_bolts {
        <PieceRow car={car} piece={piece}><HoldingUp car={car} piece={piece}/></PieceRow>
      }
      for found in car.loose_bolts {
        <LooseBoltsRow car_id={car.id} found={found} may_clear={true}/>
      }
      if car.is_ready_to_sign_off {
        <li class="piece-row">
          <span class="mark success"><Icon name={icons.check}/></span>
          <div><strong>"Every piece is on, with every bolt"</strong></div>
          <SignOffButton car={car}/>
        </li>
      }
    </ul>
    if not @coming.is_empty() {
      <p class="muted coming">"Marked, and not ready for you yet: {words.names(@coming)}"</p>
    }
  </section>
}
