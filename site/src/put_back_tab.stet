// What can go back now, which trays that needs, and the order for the rest.
import ../../src/worksheet { ShownPiece, Worksheet }
import ./loose_bolts_list { LooseBoltsGroup }
import ./piece_parts { HoldingUp, PieceRow, ShortOfBolts, with_anything_missing, with_status }
import ./trays_to_fetch { TraysToFetch }
import ./words

pub view PutBackTab(car: Worksheet) {
  if car.stage is :teardown {
    <p class="alert">
      "This is the order so far. Finish the teardown to start putting pieces back."
    </p>
  }
  <div class="columns halves">
    <div class="stack"><WorkNow car={car}/></div>
    <div class="stack"><TheRest car={car}/></div>
  </div>
}

// What can be done now, and what holds up the rest.
view WorkNow(car: Worksheet) {
  if car.stage is :reassembly { <TraysToFetch car={car}/> }
  <Group
    name="ready"
    title={words.status(:ready, car.stage)}
    car={car}
    pieces={with_status(car, :ready)}
  >
    view detail(piece) { {words.bolts(piece.bolts_in_tray)} }
  </Group>
  <Group name="short" title="Bolts left over" car={car} pieces={with_status(car, :short_of_bolts)}>
    view detail(piece) { <ShortOfBolts piece={piece}/> }
  </Group>
  <LooseBoltsGroup car={car}/>

  // A piece with missing bolts may be in another group too.
  <Group name="missing" title="Missing" car={car} pieces={with_anything_missing(car)}>
    view detail(piece) { <HoldingUp car={car} piece={piece}/> }
  </Group>
  <Group
    name="inspect"
    title="Waiting for the master"
    car={car}
    pieces={with_status(car, :awaits_inspection)}
  >
    view detail(piece) { <HoldingUp car={car} piece={piece}/> }
  </Group>
  <Group
    name="on-order"
    title="New parts to come"
    car={car}
    pieces={with_status(car, :awaits_part)}
  >
    view detail(piece) { <HoldingUp car={car} piece={piece}/> }
  </Group>
  if car.pieces.all(piece => piece.status is :done) {
    <div class="empty">
      <h3>"Nothing to put back"</h3>
      if not car.pieces.is_empty() {
        <p>"Every piece that came off is on again, with all its bolts."</p>
      }
    </div>
  }
}

view TheRest(car: Worksheet) {
  <Group name="later" title="Later, in this order" car={car} pieces={with_status(car, :blocked)}>
    view detail(piece) {
      "After {words.names(piece_parts.under(car, piece).filter(it => it.status is not :done))}"
    }
  </Group>
  <Group name="done" title="Back on" car={car} pieces={with_status(car, :done)}>
    view detail(piece) {
      if piece.details.bolts == 0 { "No bolts" } else { "{words.bolts(piece.details.bolts)} in" }
    }
  </Group>
}

view Group(
  name: HtmlName,
  title: Str,
  car: Worksheet,
  pieces: List<ShownPiece>,
  detail: view(ShownPiece),
) {
  if not pieces.is_empty() {
    <section class="group" id={name}>
      <h2>{title} <span class="badge">"{pieces.size}"</span></h2>
      <ul class="list">
        for piece in pieces {
          <PieceRow car={car} piece={piece}>detail(piece)</PieceRow>
        }
      </ul>
    </section>
  }
}
