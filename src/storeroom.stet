// The store: every open job's trays that have something to check, by where they're kept.
import unicode
import server/backend { Now, User }
import ../share/spelling { name_key }
import ./access
import ./car { Car, CarDetails, Owner }
import ./shown_trays { ShownTray }
import ./state { State }

const time_between_checks = 24h * 7

pub data StoredTray {
  plate: Text,
  vehicle: Text,
  owner: Owner?,  // Only the master gets this, so only his search can match it.
  tray: ShownTray,
  is_due: Bool,
}

// `place` is spelled as the first of its trays has it, and is empty for those with no place.
pub data Shelf { key place: Text, trays: List<StoredTray> = [] }

export query shelves(user: User, db: State, now: Now) -> List<Shelf> {
  cars = access.open_cars(db, user)
  shelve(db, cars, cars.map(((id, _)) => access.owner(db, user, id)), now)
}

// `owners` has an entry for each car. They're passed in since privacy.stet's proof can't follow a
// loop that reads them from the store.
fn shelve(db: State, cars: [(Text, Car)], owners: [Owner?], now: Now) -> List<Shelf> {
  var by_place = Map<Text, Shelf>()
  for index, (id, car) in cars {
    CarDetails { plate, vehicle, .. } = car.details
    for tray in shown_trays.of_car(db, id, car) {
      if tray.pieces.is_empty() { continue }
      is_due = now >= (tray.last_check?.at else car.booked_at) + time_between_checks
      edit shelf = by_place.get_or_insert(name_key(tray.place), Shelf { place: tray.place })
      shelf.trays.push(StoredTray { plate, vehicle, owner: owners[index], tray, is_due })
    }
  }

  by_place.values().sorted_by(shelf => (shelf.place.is_empty(), alphabetical_key(shelf.place)))
}

// This leaves accents out, or "Étagère" would come after "Yard".
fn alphabetical_key(place: Str) -> Text {
  var key = ""
  for char in unicode.nfd(name_key(place)).chars {
    if unicode.mark_category(char) is none { key.push_char(char) }
  }

  key
}
