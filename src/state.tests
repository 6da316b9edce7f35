// These tests break each rule in `State.rules` on purpose. The mutations never do, so nothing else
// would notice if a rule were weakened or removed.

import server/attachments
import ../share/bolts { BoltCount }
import ../share/missing { Missing }
import ./car { LooseBolts, Stage }
import ./helpers { corolla, details }
import ./piece { Inspection, Piece }
import ./tray_record { LastCheck, TrayRecord }

// A cover, which is piece 1, and the head that was under it. Both are in their trays.
fn stripped_car() -> Car {
  var car = Car { details: corolla(), booked_at: Moment.epoch(), stage: :reassembly }
  car.teardown.pieces[1] = Piece { details: details("Cover", 2) }
  car.teardown.pieces[2] = Piece { details: details("Head", 10, [1]) }
  car
}

fn photo(id: Str) -> Photo {
  file = SavedFile { file: attachments.fake_file(id), name: "a.png", media_type: "image/png" }
  Photo { id, file }
}

fn owner(name: Str) -> Private<OwnerRow> {
  Private("masters", OwnerRow { contact: Owner { name } })
}

// Returns the name of the rule that stops Kofi's edit, if he had this role, or else "".
fn broken_rule(role: Role, car: Car, make_edit: fn(edit State)) -> Text {
  var before = State {}
  before.names.insert("kofi", "Kofi")
  before.cars.insert("car", car)
  before.photos.insert(("car", 1), photo("first"))
  before.owners.insert("car", owner("Efua"))
  before.history.insert(("car", "1"), entry_by("kofi"))
  before.owner_history.insert(("car", "1", 0), entry_by("kofi"))
  var after = copy before, tx = saved_state.fake_tx("kofi", Moment.epoch(), role.rank())
  make_edit(edit after)
  saved_state.run_rules(before, after, edit tx)
  if tx.broken_rule is some(broken) { "{broken.text()}" } else { "" }
}

fn is_allowed(role: Role, make_edit: fn(edit State)) -> Bool {
  broken_rule(role, stripped_car(), make_edit) == ""
}

// The same for a change from one car to another, which goes in the history as it should.
fn rule_against(role: Role, was: Car, now: Car) -> Text {
  broken_rule(role, was, current => {
    current.cars.put("car", now)
    current.history.insert(("car", "2"), entry_by("kofi"))
  })
}

fn Car.with_piece(self, number: Int, change: fn(edit Piece)) -> Car {
  var changed = copy self
  change(edit changed.teardown.pieces[number])
  changed
}

fn Car.with_bolts_in(self, number: Int, bolts_in: Int?) -> Car {
  @with_piece(number, piece => { piece.bolts_in = bolts_in.map(count => BoltCount(count)) })
}

test "only the master changes people's names, even their own" {
  id = each("kofi", "ama")
  expect not is_allowed(:apprentice, current => current.names.put(id, "Master"))
  expect not is_allowed(:apprentice, current => current.names.remove("kofi"))
  expect is_allowed(:master, current => current.names.put(id, "Master"))
}

test "no invitation waits from someone who isn't a master here" {
  expect broken_rule(:master, stripped_car(), current => current.inviters.put("esi", "yaw"))
    .contains("no invitation outlasts")
}

fn entry_by(author_id: Str) -> Entry { Entry { author_id, at: Moment.epoch(), text: "did it" } }

test "every change to a car is in its history" {
  car = Car { details: corolla("AS 1-20"), booked_at: Moment.epoch() }
  expect not is_allowed(:master, current => current.cars.put(each("car", "new"), car))
}

test "a stranger changes nothing" {
  author_id = each("", "kofi")
  before = State {}
  var after = copy before, tx = saved_state.fake_tx(author_id, Moment.epoch())
  after.cars.insert("car", Car { details: corolla(), booked_at: Moment.epoch() })
  after.history.insert(("car", "1"), entry_by(author_id))
  saved_state.run_rules(before, after, edit tx)
  expect (tx.broken_rule is none) == (author_id == "kofi")
}

test "the history is only added to, and in one's own name" {
  expect is_allowed(:apprentice, current => current.history.put(("car", "2"), entry_by("kofi")))
  expect not is_allowed(:master, current => current.history.put(("car", "2"), entry_by("ama")))
  expect not is_allowed(:master, current => current.history.remove(("car", "1")))
  reworded = Entry { ..entry_by("kofi"), text: "did nothing" }
  expect not is_allowed(:master, current => current.history.put(("car", "1"), reworded))
}

test "so are the lines about an owner" {
  first: (Text, Text, Int) = ("car", "1", 0)
  second: (Text, Text, Int) = ("car", "1", 1)
  expect is_allowed(:master, current => current.owner_history.put(second, entry_by("kofi")))
  expect not is_allowed(:master, current => current.owner_history.put(second, entry_by("ama")))
  expect not is_allowed(:master, current => current.owner_history.remove(first))
  reworded = Entry { ..entry_by("kofi"), text: "did nothing" }
  expect not is_allowed(:master, current => current.owner_history.put(first, reworded))
}

test "a piece goes on only after all that it covered, with all their bolts" {
  bolted = stripped_car().with_bolts_in(2, 10)
  expect rule_against(:apprentice, bolted, bolted.with_bolts_in(1, 0)) == ""
  loose = stripped_car().with_bolts_in(2, each(none, some(0), some(9)))
  expect rule_against(:master, loose, loose.with_bolts_in(1, 2)).contains("goes on only after")
}

test "whatever is under a refitted piece is done" {
  covered = stripped_car().with_bolts_in(2, 10).with_bolts_in(1, 2)
  expect rule_against(:master, covered, covered.with_bolts_in(2, 9)).contains("has to come off")
  for undone in [
    covered.with_bolts_in(2, none),
    covered.with_piece(2, piece => { piece.details.bolts = 11 }),
    covered.with_inspection(2, :awaited),
  ] {
    expect rule_against(:master, covered, undone).contains("under a refitted piece")
  }
}

test "nothing is refitted until the teardown is finished" {
  (was, now) = (each(Stage.teardown, :reassembly), each(Stage.teardown, :reassembly))
  before = Car { ..stripped_car().with_bolts_in(2, each(none, some(1))), stage: was }
  broken = rule_against(:master, before, Car { ..before.with_bolts_in(2, 5), stage: now })
  is_fair = was == :reassembly and now == :reassembly
  expect if is_fair { broken == "" } else { broken.contains("nothing is refitted") }
}

test "finishing a teardown takes a piece, and can't be undone" {
  stripping = Car { ..stripped_car(), stage: :teardown }
  expect rule_against(:apprentice, stripping, stripped_car()) == ""
  expect rule_against(each(:apprentice, :master), stripped_car(), stripping).contains("be undone")

  empty = Car { details: corolla(), booked_at: Moment.epoch() }
  closed = Car { ..empty, stage: :abandoned, was_closed_in_teardown: true }
  expect rule_against(:master, empty, closed) == ""
  expect rule_against(:master, empty, Car { ..empty, stage: each(:reassembly, :signed_off) })
    .contains("takes a piece")
}

test "closing or reopening a job neither finishes its teardown nor undoes a finished one" {
  (stage, was_closed_in_teardown) = (each(Stage.teardown, :reassembly), each(false, true))
  open = Car { ..stripped_car(), stage }
  closed = Car { ..open, stage: :abandoned, was_closed_in_teardown }
  is_fair = was_closed_in_teardown == (stage == :teardown)
  for broken in [rule_against(:master, open, closed), rule_against(:master, closed, open)] {
    expect if is_fair { broken == "" } else { broken.contains("teardown") }
  }
}

test "a piece that needs a new part can't be refitted" {
  (was, now) = (each(false, true), each(false, true))
  before = stripped_car().with_piece(2, piece => { piece.awaits_part = was })
  after = before.with_piece(2, piece => { piece.awaits_part = now })
  expect rule_against(:apprentice, before, after) == ""
  broken = rule_against(:master, before, after.with_bolts_in(2, each(0, 10)))
  expect if was or now { broken.contains("needs a new part") } else { broken == "" }
}

test "a piece has to come off before it loses bolts or is deleted" {
  was = stripped_car().with_bolts_in(2, 5)
  expect rule_against(:apprentice, was, was.with_bolts_in(2, each(none, some(6)))) == ""
  var without_head = copy was
  without_head.teardown.pieces.swap_remove(2)
  for now in [was.with_bolts_in(2, 4), without_head] {
    expect rule_against(:master, was, now).contains("has to come off")
  }
}

fn Car.with_inspection(self, number: Int, inspection: Inspection) -> Car {
  @with_piece(number, piece => { piece.inspection = inspection })
}

test "nobody covers a piece that awaits inspection" {
  marked = stripped_car().with_bolts_in(2, 10).with_inspection(2, :awaited)
  expect rule_against(each(:apprentice, :master), marked, marked.with_bolts_in(1, 2))
    .contains("nobody covers")
}

test "a passed piece whose bolt count changes has to be passed again" {
  passed = stripped_car().with_bolts_in(2, 10).with_inspection(2, :passed)
  inspection = each(Inspection.all)
  recounted = passed.with_piece(2, piece => {
    piece = Piece { details: details("Head", 11, [1]), bolts_in: 11, inspection }
  })

  broken = rule_against(:master, passed, recounted)
  expect if inspection == :awaited { broken == "" } else { broken.contains("needs a new one") }
}

test "a piece is passed only once it's marked and has all its bolts" {
  marked = stripped_car().with_inspection(2, :awaited)
  passed = marked.with_bolts_in(2, 10).with_inspection(2, :passed)
  expect rule_against(:master, marked.with_bolts_in(2, 10), passed) == ""
  for was in [marked.with_bolts_in(2, 9), stripped_car().with_bolts_in(2, 10), copy marked] {
    expect rule_against(:master, was, passed).contains("as it stood")
  }
}

test "only the master passes, asks for or calls off an inspection" {
  (was, now) = (each(Inspection.all), each(Inspection.all))
  before = stripped_car().with_bolts_in(2, 10).with_inspection(2, was)
  after = before.with_inspection(2, now)
  if was == :not_wanted and now == :passed {
    expect rule_against(each(:apprentice, :master), before, after).contains("as it stood")
    return
  }

  expect rule_against(:master, before, after) == ""
  is_fair = was == now or (was == :passed and now == :awaited)
  expect rule_against(:apprentice, before, after).contains("only the master passes") != is_fair
}

test "an apprentice can't delete a marked piece" {
  marked = stripped_car().with_inspection(2, :awaited)
  var without = copy marked
  without.teardown.pieces.swap_remove(2)
  expect rule_against(:apprentice, marked, without).contains("only the master passes")
}

test "no apprentice's correction gets round an inspection" {
  var marked = Car { ..stripped_car(), stage: :teardown }
  marked.teardown.pieces[3] = Piece { details: details("Gasket", 0, [2]), inspection: :awaited }
  for dodge in [
    marked.with_piece(3, piece => piece.details.covered_by.clear()),
    marked.with_piece(2, piece => piece.details.covered_by.clear()),
    marked.with_piece(each(1, 2, 3), piece => { piece.details.name = "Clip" }),
  ] {
    expect rule_against(:apprentice, marked, dodge).contains("gets round")
    expect rule_against(:master, marked, dodge) == ""
  }
}

test "no piece is given the name of another piece of its job" {
  (was, name) = (stripped_car(), each("Cover", " cOVER\u{200b}", "Cover 2"))
  var with_third = copy was
  with_third.teardown.pieces[3] = Piece { details: details(name, 0) }
  for now in [with_third, was.with_piece(2, piece => { piece.details.name = name })] {
    broken = rule_against(:master, was, now)
    expect if name == "Cover 2" { broken == "" } else { broken.contains("name of another piece") }
  }
}

test "two pieces that were saved with one name may keep it, but no third may join them" {
  twins = stripped_car().with_piece(2, piece => { piece.details.name = "Cover" })
  respelled = twins.with_piece(2, piece => { piece.details.name = "COVER" })
  expect rule_against(:master, twins, each(respelled, twins.with_bolts_in(2, 10))) == ""
  var triplets = copy twins
  triplets.teardown.pieces[3] = Piece { details: details("Cover", 0) }
  expect rule_against(:master, twins, triplets).contains("name of another piece")
}

test "after the teardown, only the master changes its counts or loosens its order" {
  was = stripped_car()
  var without_head = copy was
  without_head.teardown.pieces.swap_remove(2)
  for now in [
    was.with_piece(2, piece => { piece.details.bolts = 9 }),
    was.with_piece(2, piece => piece.details.covered_by.clear()),
    without_head,
  ] {
    expect rule_against(:apprentice, was, now).contains("after the teardown")
    expect rule_against(:master, was, now) == ""
  }
}

test "only the master lowers the bolt count of a piece that's marked or covers another" {
  (number, inspection, step) = (each(1, 2), each(Inspection.not_wanted, :awaited), each(-1, 1))
  was = Car { ..stripped_car().with_inspection(number, inspection), stage: :teardown }
  now = was.with_piece(number, piece => { piece.details.bolts += step })
  expect rule_against(:master, was, now) == ""
  broken = rule_against(:apprentice, was, now)
  is_fair = step == 1 or (number == 2 and inspection == :not_wanted)
  expect if is_fair { broken == "" } else { broken.contains("only the master lowers") }
}

test "there's an order in which every piece can go back" {
  looped = stripped_car().with_piece(1, piece => piece.details.covered_by.push(each(1, 2)))
  expect rule_against(:master, stripped_car(), looped).contains("there's an order")
}

fn Car.with_loose_bolt(self) -> Car {
  Car { ..self, loose_bolts: [LooseBolts { id: "1", count: 1, place: "Floor", finder_id: "ama" }] }
}

test "only the master can clear a report of loose bolts" {
  (clear, reported) = (stripped_car(), stripped_car().with_loose_bolt())
  expect rule_against(:apprentice, clear, reported) == ""
  expect rule_against(:apprentice, reported, clear).contains("loose bolts")
  expect rule_against(:master, reported, clear) == ""
}

fn Car.with_missing(self, piece: Bool, bolts: BoltCount) -> Car {
  @with_piece(2, head => { head.missing = Missing { piece, bolts } })
}

test "nothing that's missing is recorded as put back, even as it's settled" {
  (piece, bolts, bolts_in) = (each(false, true), each(0, 1), each(9, 10))
  was = stripped_car().with_missing(piece, bolts)
  broken = rule_against(:master, was, stripped_car().with_bolts_in(2, bolts_in))
  is_fair = not piece and bolts + bolts_in <= 10
  expect if is_fair { broken == "" } else { broken.contains("nothing that's missing") }
}

test "only the master lessens what's missing" {
  (was, piece, bolts) = (stripped_car().with_missing(true, 2), each(false, true), each(1, 2, 3))
  now = was.with_missing(piece, bolts)
  expect rule_against(:master, was, now) == ""
  broken = rule_against(:apprentice, was, now)
  expect if piece and bolts >= 2 {
    broken == ""
  } else {
    broken.contains("only the master lessens")
  }
}

test "nobody deletes or recounts a piece while anything of it is missing" {
  (piece, bolts) = (each(false, true), each(0, 1))
  was = stripped_car().with_missing(piece, bolts)
  var without_head = copy was
  without_head.teardown.pieces.swap_remove(2)
  for now in [without_head, was.with_piece(2, head => { head.details.bolts = each(9, 11) })] {
    broken = rule_against(:master, was, now)
    expect if piece or bolts > 0 { broken.contains("while anything of it") } else { broken == "" }
  }
}

test "a check changes no piece's bolt count" {
  var checked = stripped_car()
  last_check = LastCheck { checker_id: "kofi", at: Moment.epoch() }
  checked.teardown.trays["A"] = TrayRecord { last_check }
  recounted = checked.with_piece(2, head => { head.details.bolts = 9 })
  expect rule_against(:apprentice, stripped_car(), checked) == ""
  expect rule_against(:master, checked, recounted) == ""
  expect rule_against(:master, stripped_car(), recounted).contains("a check changes no")
}

test "only the master closes or reopens a job" {
  (open, closed) = (stripped_car(), Car { ..stripped_car(), stage: :abandoned })
  expect rule_against(:apprentice, open, closed).contains("closes or reopens")
  expect rule_against(:apprentice, closed, open).contains("closes or reopens")
  expect rule_against(:master, open, closed) == "" and rule_against(:master, closed, open) == ""
}

test "no job's record is deleted" {
  broken = broken_rule(:master, stripped_car().with_loose_bolt(), current => {
    current.cars.remove("car")
    current.history.insert(("car", "2"), entry_by("kofi"))
  })

  expect broken.contains("no job's record is deleted")
}

test "all that can happen to a closed job is that it's reopened" {
  closed = Car { ..stripped_car(), stage: :abandoned }
  expect rule_against(:master, closed, closed.with_bolts_in(2, 10)).contains("a closed job")
  reopened_with_bolt = stripped_car().with_loose_bolt()
  expect rule_against(:master, closed, reopened_with_bolt).contains("a closed job")
}

// Each way to change the parts of a job's record that are outside its car's row.
type SideEdit = add_photo | replace_photo | remove_photo | replace_owner | remove_owner

fn make_side_edit(edit db: State, side_edit: SideEdit) {
  match side_edit {
    :add_photo => db.photos.put(("car", 2), photo("second"))
    :replace_photo => db.photos.put(("car", 1), photo("second"))
    :remove_photo => db.photos.remove(("car", 1))
    :replace_owner => db.owners.put("car", owner("Yaw"))
    :remove_owner => db.owners.remove("car")
  }
}

fn make_recorded_side_edit(edit db: State, side_edit: SideEdit) {
  make_side_edit(edit db, side_edit)
  if side_edit is :replace_owner | :remove_owner {
    db.owner_history.put(("car", "1", 1), entry_by("kofi"))
  } else {
    db.history.put(("car", "2"), entry_by("kofi"))
  }
}

test "every change to a car's owner or photos is in its history" {
  side_edit = each(SideEdit.all)
  expect is_allowed(:master, current => make_recorded_side_edit(edit current, side_edit))
  expect broken_rule(:master, stripped_car(), current => make_side_edit(edit current, side_edit))
    .contains("is in its history")
}

fn whole_car(stage: Stage) -> Car {
  Car { ..stripped_car().with_bolts_in(2, 10).with_bolts_in(1, 2), stage }
}

test "a job's owner and photos can't change while it's closed, or as it closes or reopens" {
  (side_edit, closed) = (each(SideEdit.all), each(Stage.signed_off, :abandoned))
  (was, now) = (each(Stage.reassembly, closed), each(Stage.reassembly, closed))
  broken = broken_rule(:master, whole_car(was), current => {
    current.cars.put("car", whole_car(now))
    make_recorded_side_edit(edit current, side_edit)
    if was != closed or now != closed { current.history.put(("car", "2"), entry_by("kofi")) }
  })

  is_fair = was == :reassembly and now == :reassembly
  expect if is_fair { broken == "" } else { broken.contains("only an open job's") }
}

test "nothing is added to a closed job's history" {
  closed = whole_car(each(:signed_off, :abandoned))
  expect rule_against(:master, closed, closed).contains("only an open job's")
  expect broken_rule(:master, closed, db => db.owner_history.put(("car", "1", 1), entry_by("kofi")))
    .contains("only an open job's")
}

test "a signed-off car has every piece done, and no bolt left over" {
  whole = stripped_car().with_bolts_in(2, 10).with_bolts_in(1, 2)
  expect rule_against(:master, whole, Car { ..whole, stage: :signed_off }) == ""
  for car in [
    whole.with_bolts_in(1, none),
    whole.with_bolts_in(1, 1),
    whole.with_inspection(1, :awaited),
    whole.with_loose_bolt(),
  ] {
    expect rule_against(:master, car, Car { ..car, stage: :signed_off }).contains("signed-off")
  }
}

test "a job with no pieces isn't signed off" {
  empty = Car { details: corolla(), booked_at: Moment.epoch(), stage: each(:teardown, :reassembly) }
  expect rule_against(:master, empty, empty.closed(:abandoned, Moment.epoch())) == ""
  expect rule_against(:master, empty, empty.closed(:signed_off, Moment.epoch()))
    .contains("no pieces")
}

test "only the master notes who owns a car" {
  side_edit = each(SideEdit.replace_owner, :remove_owner)
  expect is_allowed(:master, current => make_recorded_side_edit(edit current, side_edit))
  expect not is_allowed(:apprentice, current => make_recorded_side_edit(edit current, side_edit))
  expect not is_allowed(:apprentice, db => db.owner_history.put(("car", "1", 1), entry_by("kofi")))
}

test "the store itself refuses a plate a second open job" {
  (first, second) = (each(Stage.all), each(Stage.all))
  var db = State {}
  db.cars.insert("car", whole_car(first))
  again = Car { ..whole_car(second), details: corolla("gr452109") }
  are_both_open = first is :teardown | :reassembly and second is :teardown | :reassembly
  expect db.cars.has_conflict("again", again) == are_both_open
}
