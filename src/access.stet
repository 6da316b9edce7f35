// Who may see and do what. Queries and mutations get their rows from these functions, and don't
// test the user themselves.
import calls { Seen }
import server/backend { Tx, User }
import server/private_rows
import server/store
import ./car { Car, Owner }
import ./piece { PieceDetails }
import ./roles { Role }
import ./state { Entry, Photo, State }

// What only the master may do, and what an apprentice who tries is told.
pub table MasterAction | refusal: Str {
  mark                 | "Only the master chooses which pieces he inspects."
  inspect              | "Only the master can pass a piece or send it back."
  recount              | "The teardown is finished, so only the master can change a bolt count."
  lower_count          | "Only the master can lower the count of a marked or covering piece."
  loosen               | "Only the master can take this piece out from under another now."
  rename               | "Only the master can rename a piece that's marked or covers another."
  delete               | "Only the master can delete this piece now."
  account_for_bolts    | "Only the master can account for loose bolts."
  settle               | "Only the master can settle what's missing."
  close                | "Only the master can close a job or reopen it."
  deal_with_owners     | "Only the master deals with a car's owner."
  add_practice         | "Only the master can add a practice engine."
}

pub fn is_master(user: User) -> Bool { roles.with_rank(user.role) is :master }

// This goes by the change's own caller, as `State.rules` does.
pub fn permit(tx: Tx, action: MasterAction) {
  if roles.with_rank(tx.role) is not :master { fail calls.forbidden(action.refusal) }
}

// Anyone may move a piece to another tray, change its note or add to what covers it. The rest could
// hide a leftover bolt or get round an inspection.
pub fn permit_correction(tx: Tx, car: Car, number: Int, corrected: PieceDetails) {
  piece = car.teardown.piece(number)
  if corrected.bolts != piece.details.bolts and car.stage is not :teardown { permit(tx, :recount) }
  if corrected.bolts < piece.details.bolts and is_relied_on(car, number) {
    permit(tx, :lower_count)
  }

  if corrected.name != piece.details.name and is_relied_on(car, number) { permit(tx, :rename) }

  keeps_covers = piece.details.covered_by.all(cover => corrected.covered_by.has(cover))
  if not keeps_covers and not is_fresh(car, number) { permit(tx, :loosen) }
}

pub fn permit_deleting(tx: Tx, car: Car, number: Int) {
  if not is_fresh(car, number) { permit(tx, :delete) }
}

pub fn may_delete(user: User, car: Car, number: Int) -> Bool {
  is_master(user) or is_fresh(car, number)
}

// Whether nothing rests on a piece's record yet, so that an apprentice may take it back.
fn is_fresh(car: Car, number: Int) -> Bool {
  car.stage is :teardown and not is_relied_on(car, number)
}

fn is_relied_on(car: Car, number: Int) -> Bool {
  car.teardown.piece(number).inspection != :not_wanted or car.teardown.covers_something(number)
}

// Everyone who has an account works in the yard, and may see every car. The oldest comes first.
pub fn every_car(db: State, _user: User) -> List<(Text, Car)> {
  db.cars.all().map(row => (row.key(), row.value()))
}

pub fn open_cars(db: State, _user: User) -> List<(Text, Car)> {
  open_ids = db.cars.all_by(it => it.open_plate).keys().sorted()
  open_ids.map(id => (id, find_car(db, id)))
}

pub fn cars_for_round(db: State, user: User) -> List<(Text, Car)> {
  if not is_master(user) { fail calls.forbidden("Only the master has a round.") }
  open_cars(db, user)
}

pub fn car(db: State, _user: User, id: Str) -> Car { find_car(db, id) }

pub fn history(
  db: State,
  _user: User,
  car_id: Str,
) -> store.Iter<(Text, Text), Entry, store.InMemory, store.ByKey> {
  from db
  claim not result.has_started

  db.history.all().under(car_id)
}

pub fn photo(db: State, _user: User, car_id: Str, number: Int) -> Photo? {
  db.photos.get((car_id, number))
}

// Returns none to an apprentice, and a blank if nothing has been noted.
pub fn owner(db: State, user: User, car_id: Str) -> Owner? {
  claim if result is not none { user.role >= Role.master.rank() }

  if not is_master(user) { return none }
  stored = db.owners.get(car_id) else return Owner {}
  stored.read(private_rows.read_as(stored.owner))?.contact
}

// The lines about a car's owner that follow one line of its history, each with its serial number.
// An apprentice gets none.
pub fn owner_lines(db: State, user: User, car_id: Str, line_id: Str) -> List<(Int, Entry)> {
  if not is_master(user) { return [] }
  db.owner_history.all().under((car_id, line_id)).map(row => (row.key().2, row.value()))
}

pub fn car_to_change(db: State, id: Str) -> Car {
  found = find_car(db, id)
  if found.is_closed() {
    fail calls.invalid("This job is closed. The master has to reopen it first.")
  }

  found
}

pub fn car_to_reopen(db: State, tx: Tx, id: Str) -> Car {
  permit(tx, :close)
  found = find_car(db, id)
  if not found.is_closed() { fail calls.invalid("This job is open already.") }
  found
}

// A whole car as someone saw it. Each change to it adds a line to its history.
pub data CarRef { id: Text, history_size: Int }

pub fn car_ref(db: State, id: Str) -> CarRef {
  CarRef { id, history_size: db.history.count_under(id) }
}

// A piece as someone saw it. Their screen may be out of date, so the page passes this back in place
// of a number.
pub data PieceRef { car_id: Text, number: Int, revision: Int }

// Returns the piece's car, unless the piece has changed since it was seen.
pub fn car_with_piece(db: State, seen: Seen<PieceRef>) -> Car {
  found = car_to_change(db, seen.value.car_id)
  piece = found.teardown.piece(seen.value.number)
  seen.check_unchanged(PieceRef { ..seen.value, revision: piece.revision })
  found
}

// What was missing of a piece when the master looked. The rest of the piece may have changed since.
pub data MissingRef { car_id: Text, number: Int, missing_revision: Int }

pub fn car_to_settle(db: State, tx: Tx, seen: Seen<MissingRef>) -> Car {
  permit(tx, :settle)
  found = car_to_change(db, seen.value.car_id)
  piece = found.teardown.piece(seen.value.number)
  seen.check_unchanged(MissingRef { ..seen.value, missing_revision: piece.missing_revision })
  found
}

// A tray as someone saw it when they began to check it.
pub data TrayRef { car_id: Text, name: Text, revision: Int }

// Returns the tray's car, unless what should be in the tray has changed since it was seen.
pub fn car_with_tray(db: State, seen: Seen<TrayRef>) -> Car {
  found = car_to_change(db, seen.value.car_id)
  tray = found.teardown.tray(seen.value.name)
  seen.check_unchanged(
    TrayRef { ..seen.value, revision: tray.revision },
    message: "What should be in this tray has changed. Cancel this check, and start it again.",
  )
  found
}

fn find_car(db: State, id: Str) -> Car {
  db.cars.get(id) else fail calls.not_found("There's no such car in this yard.")
}
