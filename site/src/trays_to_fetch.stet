// The trays that hold what can go back now.
import ../../src/shown_trays { ShownTray }
import ../../src/worksheet { Worksheet }
import ./layout { PlaceTag }
import ./tray_contents { contents }

// Each tray that's needed now, with just the pieces that it's needed for.
fn to_fetch(car: Worksheet) -> List<ShownTray> {
  workable = car.pieces.filter(piece => piece.status is :ready | :short_of_bolts)
  numbers = Set.of(workable.map(piece => piece.number))
  car.trays
    .map(tray => ShownTray { ..tray, pieces: tray.pieces.filter(it => numbers.has(it.number)) })
    .filter(tray => not tray.pieces.is_empty())
}

pub view TraysToFetch(car: Worksheet) {
  live needed = to_fetch(car)

  if not @needed.is_empty() {
    <section class="group" id="fetch">
      <h2>"Trays to fetch"</h2>
      <ul class="fetch-list">
        for tray in @needed {
          <li>
            <b>"Tray {tray.name}"</b>
            <PlaceTag place={tray.place}/>
            <small>"for {contents(tray.pieces)}"</small>
          </li>
        }
      </ul>
    </section>
  }
}
