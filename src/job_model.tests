// A plain model of a whole job, built on piece_model.tests. The master and an apprentice do random
// things to it and to a real job, through the mutations and the rules on saved data. A server that
// refused everything would keep those rules, so this also shows that what they allow is accepted.
import calls { Edit, Seen }
import server/backend { Tx }
import server/saved_state
import ../share/missing { Missing }
import ./access { TrayRef }
import ./car { Stage }
import ./cars
import ./closing
import ./helpers { corolla }
import ./inspections
import ./loose_bolts
import ./model_arguments { corrected, details_of, findings_of }
import ./piece { PieceDetails }
import ./piece_model { Drawn, Model, Plain, Sighting, Slot, Small, TrayNumber, Work }
import ./pieces
import ./reassembly
import ./roles { Role }
import ./settling
import ./state { State }
import ./tray_record { TrayPlace }
import ./trays
import ./worksheet { ShownPiece, Worksheet }

type Action =
  | work(Slot, Work)
  | record(Drawn)
  | record_as(name: Slot)
  | rename(Slot, name: Slot)
  | finish_teardown
  | report(Small)
  | account_for_oldest
  | check(TrayNumber, [Sighting; 3])
  | set_place(TrayNumber, Small)
  | sign_off
  | abandon
  | reopen

// ## The model

// Place 0 is no place.
data PlainTray { place: Int = 0, is_checked: Bool = false }

data PlainJob {
  stage: Stage = :teardown,
  is_stripped: Bool = false,  // whether anyone has finished the teardown
  plain: Model = Model {},
  loose: List<Int> = [],
  trays: List<PlainTray> = [PlainTray {}, PlainTray {}],
}

fn PlainJob.may_take_back(self, at: Int) -> Bool {
  @stage is :teardown and not @plain.pieces[at].is_marked and @plain.under(at).is_empty()
}

fn PlainJob.is_for_master(self, action: Action) -> Bool {
  match action {
    :account_for_oldest | :sign_off | :abandon | :reopen => true
    :record(_) | :record_as(_) | :finish_teardown | :report(_) => false
    :check(_, _) | :set_place(_, _) => false
    :work(at, _) | :rename(at, _) if not @plain.slots().has(at) => false
    :rename(at, _) => @plain.pieces[at].is_marked or not @plain.under(at).is_empty()
    :work(_, :mark | :call_off | :pass | :send_back | :settle(_, _)) => true
    :work(at, :recount(bolts)) if bolts < @plain.pieces[at].bolts => not @may_take_back(at)
    :work(at, :recount(bolts)) => bolts != @plain.pieces[at].bolts and @stage is not :teardown
    :work(at, :take_from_under(cover)) =>
      @plain.pieces[at].over.has(cover) and not @may_take_back(at)
    :work(at, :delete) => not @may_take_back(at)
    :work(_, _) => false
  }
}

// Returns the job as the action leaves it, or none if that's refused.
fn PlainJob.after(self, role: Role, action: Action) -> PlainJob? {
  if @is_for_master(action) and role is :apprentice { return none }
  if (@stage is :signed_off | :abandoned) != (action is :reopen) { return none }

  var job = copy self
  match action {
    :work(_, :refit(_) | :refit_fully) if @stage is :teardown => return none
    :work(at, work) => if not job.plain.work_on(at, work) { return none }
    :record(drawn) => if not job.plain.record(@plain.new_piece(drawn)) { return none }
    :record_as(name) => if not job.plain.record(Plain { name, bolts: 1, over: [] }) { return none }
    :rename(at, name) => if not job.plain.rename(at, name) { return none }
    :finish_teardown if @stage is :teardown and @plain.slots().is_empty() => return none
    :finish_teardown => job = PlainJob { ..job, stage: :reassembly, is_stripped: true }
    :reopen => job.stage = if @is_stripped { :reassembly } else { :teardown }
    :report(_) if @loose.size == 50 => return none
    :report(count) => job.loose.push(count + 1)
    :account_for_oldest if @loose.is_empty() => return none
    :account_for_oldest => job.loose.remove(0)
    :sign_off if not @is_ready_to_sign_off() => return none
    :sign_off => job.stage = :signed_off
    :abandon => job.stage = :abandoned
    :check(tray, seen) => {
      extra = try job.plain.check(tray, seen)
      if extra > 0 { job.loose.push(extra) }
      if job.loose.size > 50 { return none }
      job.trays[tray].is_checked = true
    }
    :set_place(tray, _) if not @plain.has_tray(tray) => return none
    :set_place(tray, place) => job.trays[tray].place = place
  }

  for tray in 0..2 {
    if not job.plain.has_tray(tray) { job.trays[tray] = PlainTray {} }
  }

  job
}

fn PlainJob.is_ready_to_sign_off(self) -> Bool {
  @stage is :reassembly and @plain.is_whole() and @loose.is_empty()
}

// ## The real thing

data Yard { db: State, car_id: Text, now: Moment, job: PlainJob = PlainJob {} }

fn Yard.new() -> Yard {
  var db = State {}, tx = saved_state.fake_tx("apprentice", Moment.epoch())
  car_id = cars.book_in(backend.fake_user("apprentice"), edit db, edit tx, corolla())
  Yard { db, car_id, now: Moment.epoch() }
}

fn Yard.worksheet(self) -> Worksheet {
  worksheet.of_car(backend.fake_user("apprentice"), @db, @car_id)
}

fn Yard.call(self, edit db: State, edit tx: Tx, action: Action) {
  sheet = @worksheet()
  match action {
    :work(at, work) => call_on_piece(edit db, edit tx, shown(sheet, at), work)
    :record(drawn) =>
      _ = pieces.record(edit db, edit tx, @car_id, details_of(@job.plain.new_piece(drawn)))
    :record_as(name) => {
      details = PieceDetails { name: " pIECE\u{a0}{name}\u{200e}", tray: "0", bolts: 1 }
      _ = pieces.record(edit db, edit tx, @car_id, details)
    }
    :rename(at, name) => {
      // Even a piece that keeps its name gets a new spelling of it.
      piece = shown(sheet, at)
      word = if piece.details.name.starts_with("Piece") { "PIECE " } else { "Piece" }
      correct(edit db, edit tx, piece, PieceDetails { ..piece.details, name: "{word} {name}" })
    }
    :finish_teardown => cars.finish_teardown(edit db, edit tx, Seen.of(sheet.ref))
    :report(count) => loose_bolts.report(edit db, edit tx, @car_id, count + 1, "Floor")
    :account_for_oldest => {
      id = sheet.loose_bolts.first()?.id else ""
      loose_bolts.account_for(edit db, edit tx, @car_id, id, "Spare")
    }
    :sign_off => closing.sign_off(edit db, edit tx, Seen.of(sheet.ref))
    :abandon => closing.abandon(edit db, edit tx, Seen.of(sheet.ref))
    :reopen => closing.reopen(edit db, edit tx, Seen.of(sheet.ref))
    :check(tray, seen) => {
      revision = sheet.trays.first_where(it => it.name == "{tray}")?.ref.revision else 0
      opened = Seen.of(TrayRef { car_id: @car_id, name: "{tray}", revision })
      _ = trays.check(edit db, edit tx, opened, findings_of(@job.plain, tray, seen))
    }
    :set_place(tray, place) => {
      change = Edit.of(place_name(@job.trays[tray].place), place_name(place))
      _ = trays.set_place(edit db, edit tx, @car_id, "{tray}", change)
    }
  }
}

fn place_name(place: Int) -> TrayPlace {
  if place == 0 { "" } else { "Shelf {place}" }
}

fn shown(sheet: Worksheet, at: Int) -> ShownPiece {
  copy (sheet.pieces.first_where(piece => piece.number == at + 1) else fail calls.not_found())
}

fn call_on_piece(edit db: State, edit tx: Tx, piece: ShownPiece, work: Work) {
  seen = Seen.of(piece.ref)
  match work {
    :refit(count) => reassembly.refit(edit db, edit tx, seen, count)
    :refit_fully => reassembly.refit(edit db, edit tx, seen, piece.details.bolts)
    :take_off => reassembly.take_off(edit db, edit tx, seen)
    :mark => inspections.mark(edit db, edit tx, seen)
    :call_off => inspections.call_off(edit db, edit tx, seen)
    :pass => inspections.pass(edit db, edit tx, seen)
    :send_back => inspections.send_back(edit db, edit tx, seen, "Again")
    :await_part(awaits_part) => pieces.set_awaits_part(edit db, edit tx, seen, awaits_part)
    :delete => pieces.delete(edit db, edit tx, seen)
    :settle(is_found, bolts) => {
      settled = Missing { piece: is_found, bolts }
      settling.settle(edit db, edit tx, Seen.of(piece.missing_ref), settled, "Found")
    }
    :recount(_) | :put_under(_) | :take_from_under(_) | :move_to(_) =>
      correct(edit db, edit tx, piece, corrected(piece.details, work))
  }
}

fn correct(edit db: State, edit tx: Tx, piece: ShownPiece, details: PieceDetails) {
  _ = pieces.correct(
    edit db,
    edit tx,
    piece.ref.car_id,
    piece.number,
    Edit.of(piece.details, details),
  )
}

// ## Comparing them

// Like the store, this keeps nothing of a change that's refused.
fn Yard.act(edit self, role: Role, action: Action) {
  @now += 1s
  var after = copy @db, tx = saved_state.fake_tx(role.name, @now, role.rank())
  expected = @job.after(role, action)
  expect (@call(edit after, edit tx, action) fails _) == (expected is none)
  @job = expected else return

  saved_state.run_rules(@db, after, edit tx)
  expect tx.broken_rule is none
  @db = after
  expect_agreement(@worksheet(), @job)
}

fn expect_agreement(sheet: Worksheet, job: PlainJob) {
  expect sheet.stage == job.stage and sheet.is_ready_to_sign_off == job.is_ready_to_sign_off()
  expect (sheet.closed_at is none) == (job.stage is :teardown | :reassembly)
  expect sheet.tally == job.plain.tally(job.loose.sum())
  expect sheet.loose_bolts.map(found => found.count) == job.loose
  expect sheet.pieces.map(piece => piece.number - 1) == job.plain.slots()
  for piece in sheet.pieces {
    at = piece.number - 1
    plain = job.plain.pieces[at]
    expect piece.status == job.plain.status(at) and job.plain.order()[piece.turn - 1] == at
    expect (piece.bolts_in else -1) == plain.bolts_in
    expect piece.bolts_in_tray == plain.bolts_not_in() - plain.bolts_lost
    expect piece.missing.piece == plain.is_lost and piece.missing.bolts == plain.bolts_lost
    expect (piece.inspection is not :not_wanted) == plain.is_marked
    expect (piece.inspection is :passed) == plain.is_passed
    expect piece.may_delete == (job.may_take_back(at) and not plain.has_loss())
  }

  numbers = [0, 1].filter(tray => job.plain.has_tray(tray))
  expect sheet.trays.map(tray => tray.name) == numbers.map(tray => "{tray}")
  for i, tray in sheet.trays {
    plain = job.trays[numbers[i]]
    expect tray.place == place_name(plain.place)
      and (tray.last_check is not none) == plain.is_checked
    expect tray.pieces.map(piece => piece.number - 1) == job.plain.to_count(numbers[i])
  }
}

// `carry_on` has the master do the model's next pieces of work.
type Turn = by(Role, Action) | work(Role, Slot, Work) | carry_on(Small)

test "a job accepts just what the model does, and its worksheet agrees" (
  drawn: [Drawn; 4],
  is_stripped: Bool,
  turns: List<Turn>,
) {
  var yard = Yard()
  for piece in drawn { yard.act(:apprentice, :record(piece)) }
  if is_stripped { yard.act(:apprentice, :finish_teardown) }
  for turn in turns {
    match turn {
      :by(_, :record(_) | :record_as(_)) if yard.job.plain.is_full() => continue
      :by(role, action) => yard.act(role, action)
      :work(role, at, work) => yard.act(role, :work(at, work))
      :carry_on(count) => for _ in 0..=count {
        (at, work) = yard.job.plain.next_work()
        if Slot.of(at) is some(slot) { yard.act(:master, :work(slot, work)) }
      }
    }
  }
}

test "the model and the job both refuse the 51st open report" {
  var yard = Yard()
  for _ in 0..51 { yard.act(:apprentice, :report(0)) }
  yard.act(:apprentice, :record(Drawn { bolts: 1, over: 0 }))
  yard.act(:apprentice, :check(0, all_seen(2, false)))
  expect yard.job.loose.size == 50 and not yard.job.trays[0].is_checked
}

fn all_seen(bolts: Small, is_there: Bool) -> [Sighting; 3] { [Sighting { bolts, is_there }; 3] }

fn every_action() -> List<Action> {
  var works: List<Work> = [:refit_fully, :take_off, :mark, :call_off, :pass, :send_back, :delete]
  works.extend([:await_part(true), :await_part(false), :move_to(0), :move_to(1)])
  works.extend([:settle(true, 0), :settle(true, 1), :settle(false, 1), :settle(false, 2)])
  for n in 0..=3 {
    works.extend([:refit(n), :recount(n), :put_under(n), :take_from_under(n)])
  }

  var actions: List<Action> = [:finish_teardown, :report(0), :account_for_oldest]
  actions.extend([:sign_off, :abandon, :reopen, :record(Drawn { bolts: 1, over: 0b10 })])
  actions.extend([:record_as(0), :record_as(3), :record_as(5)])
  for tray in 0..=1 {
    actions.extend([:check(tray, all_seen(0, false)), :check(tray, all_seen(1, true))])
    actions.extend([:set_place(tray, 0), :set_place(tray, 2)])
  }

  for at in 0..=3 {
    actions.extend([:rename(at, 0), :rename(at, 3), :rename(at, 5)])
    for work in works { actions.push(:work(at, work)) }
  }

  actions
}

// Random work seldom gets as far as signing off.
test "at each point of a whole job, each action is accepted just if the model accepts it" {
  whole_job: List<Action> = [
    :record(Drawn { bolts: 1, over: 0 }),
    :record(Drawn { bolts: 2, over: 0b1 }),
    :record(Drawn { bolts: 2, over: 0b10 }),
    :record(Drawn { bolts: 0, over: 0b1 }),
    :work(2, :mark),
    :work(2, :await_part(true)),
    :abandon,
    :reopen,
    :finish_teardown,
    :work(2, :await_part(false)),
    :work(2, :refit(1)),
    :work(2, :refit_fully),
    :work(2, :pass),
    :work(1, :refit(0)),
    :abandon,
    :reopen,
    :work(1, :refit_fully),
    :work(3, :refit_fully),
    :report(1),
    :work(0, :refit_fully),
    :account_for_oldest,
    :sign_off,
  ]

  try_each_action_after(whole_job[..each(0..=whole_job.size)])
}

test "so it is at each point of a job whose only piece is deleted" {
  emptied_job: List<Action> = [
    :record(Drawn { bolts: 0, over: 0 }),
    :finish_teardown,
    :work(0, :delete),
    :abandon,
    :reopen,
  ]

  try_each_action_after(emptied_job[..each(0..=emptied_job.size)])
}

test "so it is at each point of a job that loses a piece and its bolts" {
  unlucky_job: List<Action> = [
    :record(Drawn { bolts: 1, over: 0 }),
    :record(Drawn { bolts: 3, over: 0b1 }),
    :work(1, :move_to(1)),
    :set_place(1, 1),
    :check(1, all_seen(1, false)),
    :finish_teardown,
    :work(1, :await_part(true)),
    :work(1, :await_part(false)),
    :work(1, :settle(true, 1)),
    :work(1, :refit(1)),
    :work(1, :refit(2)),
    :abandon,
    :reopen,
    :work(1, :settle(false, 1)),
    :work(1, :refit_fully),
  ]

  try_each_action_after(unlucky_job[..each(3..=unlucky_job.size)])
}

fn try_each_action_after(done: [Action]) {
  var yard = Yard()
  for action in done {
    expect yard.job.after(:master, action) is not none
    yard.act(:master, action)
  }

  for action in every_action() {
    for role in Role.all {
      var trial = copy yard
      trial.act(role, action)
    }
  }
}
