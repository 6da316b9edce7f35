// What each rule in `State.rules` asks of the tables before and after a change. state.stet names
// them, and says which don't bind the master.
import server/members { Members }
import ./car { Car }
import ./car_checks { Pieces }
import ./order
import ./roles { Role }
import ./state { State }

// A car has no pieces before it's booked in.
fn pieces_of(car: Car?) -> Pieces { car?.teardown.pieces else Map() }

// ## Refitting and inspecting

pub fn refits_in_order(before: State, after: State) -> Bool {
  after.cars.all_changes(before.cars, (_, was, now) => {
    car_checks.covers_only_bolted(pieces_of(was), pieces_of(now))
  })
}

pub fn waits_for_master(before: State, after: State) -> Bool {
  after.cars.all_changes(before.cars, (_, was, now) => {
    car_checks.covers_nothing_awaited(pieces_of(was), pieces_of(now))
  })
}

pub fn refits_only_after_teardown(before: State, after: State) -> Bool {
  after.cars.all_changes(before.cars, (_, was, now) => {
    (was?.stage == :reassembly and now?.stage != :teardown)
      or car_checks.refits_nothing(pieces_of(was), pieces_of(now))
  })
}

pub fn finishes_teardowns_once(before: State, after: State) -> Bool {
  after.cars.all_changes(before.cars, (_, was, now) => {
    car = now else return true
    if was is some(earlier) and car_checks.is_past_teardown(earlier) {
      return car_checks.is_past_teardown(car)
    }

    not car_checks.is_past_teardown(car) or car.teardown.pieces.size > 0
  })
}

pub fn waits_for_parts(before: State, after: State) -> Bool {
  after.cars.all_changes(before.cars, (_, was, now) => {
    car_checks.refits_nothing_awaiting_part(pieces_of(was), pieces_of(now))
  })
}

pub fn passes_only_what_was_seen(before: State, after: State) -> Bool {
  after.cars.all_changes(before.cars, (_, was, now) => {
    car_checks.passes_only_what_was_seen(pieces_of(was), pieces_of(now))
  })
}

pub fn leaves_inspections(before: State, after: State) -> Bool {
  after.cars.all_changes(before.cars, (_, was, now) => {
    car_checks.leaves_inspections(pieces_of(was), pieces_of(now))
  })
}

pub fn dodges_no_inspection(before: State, after: State) -> Bool {
  after.cars.all_changes(before.cars, (_, was, now) => {
    car_checks.keeps_inspections_in_the_way(pieces_of(was), pieces_of(now))
  })
}

pub fn repeats_no_name(before: State, after: State) -> Bool {
  after.cars.all_changes(before.cars, (_, was, now) => {
    car_checks.repeats_no_name(pieces_of(was), pieces_of(now))
  })
}

// A proof can't assume that the old row was right, so this says that a right one stays so.
pub fn hides_nothing(before: State, after: State) -> Bool {
  after.cars.all_changes(before.cars, (_, was, now) => {
    car_checks.hides_nothing_unfinished(pieces_of(now))
      or not car_checks.hides_nothing_unfinished(pieces_of(was))
  })
}

pub fn leaves_an_order(before: State, after: State) -> Bool {
  after.cars.all_changes(before.cars, (_, _, now) => {
    teardown = now?.teardown else return true
    car_checks.is_workable(teardown.pieces, order.for_putting_back(teardown))
  })
}

// ## Counting bolts

pub fn keeps_finished_teardowns(before: State, after: State) -> Bool {
  after.cars.all_changes(before.cars, (_, was, now) => {
    was is none
      or was?.stage == :teardown
      or car_checks.keeps_record(pieces_of(was), pieces_of(now))
  })
}

pub fn keeps_bolts_relied_on(before: State, after: State) -> Bool {
  after.cars.all_changes(before.cars, (_, was, now) => {
    car_checks.keeps_bolts_relied_on(pieces_of(was), pieces_of(now))
  })
}

pub fn keeps_what_is_on(before: State, after: State) -> Bool {
  after.cars.all_changes(before.cars, (_, was, now) => {
    car_checks.keeps_what_is_on(pieces_of(was), pieces_of(now))
  })
}

pub fn keeps_loose_bolts(before: State, after: State) -> Bool {
  after.cars.all_changes(before.cars, (_, was, now) => {
    reports = was?.loose_bolts else return true
    now is some(car) and reports.all(report => car.loose_bolts.has(report))
  })
}

// ## What's missing

pub fn refits_nothing_missing(before: State, after: State) -> Bool {
  after.cars.all_changes(before.cars, (_, was, now) => {
    car_checks.refits_nothing_missing(pieces_of(was), pieces_of(now))
  })
}

pub fn keeps_what_is_missing(before: State, after: State) -> Bool {
  after.cars.all_changes(before.cars, (_, was, now) => {
    car_checks.keeps_what_is_missing(pieces_of(was), pieces_of(now))
  })
}

pub fn keeps_counts_while_missing(before: State, after: State) -> Bool {
  after.cars.all_changes(before.cars, (_, was, now) => {
    car_checks.keeps_counts_while_missing(pieces_of(was), pieces_of(now))
  })
}

pub fn checks_leave_counts(before: State, after: State) -> Bool {
  after.cars.all_changes(before.cars, (_, was, now) => {
    (some(earlier), some(car)) = (was, now) else return true
    car_checks.records_no_check(earlier, car)
      or car_checks.keeps_counts(earlier.teardown.pieces, car.teardown.pieces)
  })
}

// ## Closing a job

pub fn signs_off_only_whole_cars(before: State, after: State) -> Bool {
  after.cars.all_changes(before.cars, (_, _, now) => {
    car = now else return true
    car.stage != :signed_off or car_checks.has_nothing_left(car)
  })
}

// An earlier release may have signed off an empty job, so this can't be an invariant.
pub fn signs_off_no_empty_job(before: State, after: State) -> Bool {
  after.cars.all_changes(before.cars, (_, was, now) => {
    now?.stage != :signed_off or was?.stage == :signed_off or pieces_of(now).size > 0
  })
}

pub fn closes_and_reopens_nothing(before: State, after: State) -> Bool {
  after.cars.all_changes(before.cars, (_, was, now) => {
    now is some(car) and car_checks.is_open(car) and car_checks.is_open(was else car)
  })
}

pub fn deletes_no_job(before: State, after: State) -> Bool {
  after.cars.all_changes(before.cars, (_, _, now) => now is not none)
}

pub fn only_reopens_closed_jobs(before: State, after: State) -> Bool {
  after.cars.all_changes(before.cars, (_, was, now) => {
    closed = was else return true
    if car_checks.is_open(closed) { return true }
    now is some(car)
      and car_checks.is_open(car)
      and car == Car { ..closed, stage: car.stage, closed_at: none, was_closed_in_teardown: false }
  })
}

pub fn closing_and_reopening_leave_teardown(before: State, after: State) -> Bool {
  after.cars.all_changes(before.cars, (_, was, now) => {
    (some(earlier), some(car)) = (was, now) else return true
    (car_checks.is_open(earlier) and car_checks.is_open(car))
      or car_checks.is_past_teardown(earlier) == car_checks.is_past_teardown(car)
  })
}

// The parts of a job's record that are outside its car's row. Closing and reopening each add a line
// to the history, so for that it's enough that the job is open at one end of the change.
pub fn leaves_rest_of_closed_jobs(before: State, after: State) -> Bool {
  after.owners.all_changes(before.owners, (id, _, _) => stays_open(before, after, id))
    and after.photos.all_changes(before.photos, (key, _, _) => stays_open(before, after, key.0))
    and after.history.all_changes(before.history, (key, _, _) => {
      has_open_job(before, key.0) or has_open_job(after, key.0)
    })
    and after.owner_history.all_changes(before.owner_history, (key, _, _) => {
      stays_open(before, after, key.0)
    })
}

fn stays_open(before: State, after: State, car_id: Str) -> Bool {
  has_open_job(before, car_id) and has_open_job(after, car_id)
}

fn has_open_job(db: State, car_id: Str) -> Bool {
  db.cars.get(car_id) is some(car) and car_checks.is_open(car)
}

// ## The history

pub fn is_in_history(before: State, after: State) -> Bool {
  after.cars.all_changes(before.cars, (id, _, _) => adds_a_line(before, after, id))
    and after.photos.all_changes(before.photos, (key, _, _) => adds_a_line(before, after, key.0))
    and after.owners.all_changes(before.owners, (id, _, _) => {
      after.owner_history.count_under(id) > before.owner_history.count_under(id)
    })
}

fn adds_a_line(before: State, after: State, car_id: Str) -> Bool {
  after.history.count_under(car_id) > before.history.count_under(car_id)
}

pub fn adds_no_line(before: State, after: State) -> Bool {
  after.history.size() == before.history.size()
    and after.owner_history.size() == before.owner_history.size()
}

pub fn only_adds_own_history(before: State, after: State, user_id: Str) -> Bool {
  after.history.all_old_rows(before.history, _ => false)
    and after.history.all_new_values(before.history, entry => entry.author_id, id => id == user_id)
    and after.owner_history.all_changes(before.owner_history, (_, was, now) => {
      was is none and now?.author_id == user_id
    })
}

// ## People

// The history shows each author's current name, so nobody may change even their own. An account
// that wasn't invited, such as the first master's, names itself once, as it's added.
pub fn leaves_names(before: State, after: State, user_id: Str) -> Bool {
  after.names.all_changes(before.names, (id, was, _) => { was is none and id == user_id })
}

// The accounts aren't in the tables, so this can't tell which have changed, and looks at everyone.
pub fn has_only_masters_invitations(after: State, accounts: Members) -> Bool {
  for row in after.inviters.all() {
    if accounts.get(row.key())?.invited == false { continue }
    sender = accounts.get(row.value()) else return false
    if sender.disabled or sender.role < Role.master.rank() { return false }
  }

  true
}

pub fn leaves_owners(before: State, after: State) -> Bool {
  after.owners.all_changes(before.owners, (_, _, _) => false)
    and after.owner_history.all_changes(before.owner_history, (_, _, _) => false)
}
