// What the server saves, and the rules that it follows. Rows are held in memory, and each change is
// synced to a log on disk before the reply is sent.
import server/backend_uploads { SavedFile }
import server/members
import server/private_rows { Private }
import server/saved_state
import server/store
import ./car { Car, Owner, plate_key }
import ./order
import ./roles { Role }
import ./rules { Pieces }

pub type UserName = Text
  where not it.is_blank() and it.char_count() <= 100, "Enter a name of up to 100 characters."

pub data CarIndexes { open_plate: store.Index<Text> }

pub CarIndexes is store.Indexes<Text, Car> {
  // A car has one open job at a time.
  fn add_keys(edit self, _id: Text, car: Car) {
    if not car.is_closed() { @open_plate.add_unique(plate_key(car.details.plate)) }
  }
}

// One line of a car's history. `text` follows the author's name, as in "Kofi took off…".
pub data Entry { author_id: Text, at: Moment, text: Text, piece: Int? = none }

// The page is sent just `contact`, and not whatever is added here later.
pub data OwnerRow { contact: Owner }

pub data Photo { id: Text, file: SavedFile }

pub type State {
  // By user id. Show these to others, and not email addresses.
  pub names: store.Table<Text, UserName> = store.Table(),
  pub cars: store.Table<Text, Car, store.InMemory, CarIndexes> = store.Table(),  // by id
  pub history: store.Table<(Text, Text), Entry> = store.Table(),                 // by car and id
  pub photos: store.Table<(Text, Int), Photo> = store.Table(),                   // by car and piece
  pub owners: store.Table<Text, Private<OwnerRow>> = store.Table(),              // by car
}

pub State is store.Tables

pub const database = saved_state.Database<State>.new()

// Users sign in with an email address that they've shown is theirs. Their session is in a cookie.
pub const store_options: saved_state.Options = saved_state.Options {
  members: members.Options {
    token_transport: :cookie,
    names: :confirmed_emails,
    top_role: Role.master.rank(),  // so that a master who leaves can be removed by another
  },
}

pub State is saved_state.Stored {
  keeps_members = true
  keeps_jobs = true
  keeps_files = true
  staff_role = Role.master.rank()  // The lowest rank for an export that takes `Staff`.

  // This runs after every change, whichever mutation, job or sign-up made it. If a rule is broken,
  // nothing is saved.
  fn rules(before: State, after: State, edit tx: saved_state.Tx) {
    State { names, cars, history, photos, owners } = after
    is_master = tx.role >= Role.master.rank()

    only_own_name = names.all_changes(before.names, (member_id, _, _) => member_id == tx.user_id)
    tx.guard_rule("only the master can set someone else's name", only_own_name or is_master)

    leaves_owners = owners.all_changes(before.owners, (_, _, _) => false)
    tx.guard_rule("only the master notes who owns a car", leaves_owners or is_master)

    is_recorded = cars.all_changes(before.cars, (id, _, _) => {
      history.count_under(id) > before.history.count_under(id)
    })

    kept_is_recorded = tx.keeps_rule("every change to a car is in its history", is_recorded)
    proved require kept_is_recorded

    is_honest = history.all_old_rows(before.history, _ => false)
      and history.all_new_values(before.history, entry => entry.author_id, id => id == tx.user_id)
    kept_is_honest = tx.keeps_rule("the history is only added to, and in one's own name", is_honest)
    proved require kept_is_honest

    is_in_order = cars.all_changes(before.cars, (_, was, now) => {
      rules.covers_only_bolted(pieces_of(was), pieces_of(now))
    })

    kept_is_in_order = tx.keeps_rule(
      "a piece goes on only after all that it covered, with all their bolts",
      is_in_order,
    )
    proved require kept_is_in_order

    waits_for_master = cars.all_changes(before.cars, (_, was, now) => {
      rules.covers_nothing_awaited(pieces_of(was), pieces_of(now))
    })

    kept_waits_for_master =
      tx.keeps_rule("nobody covers a piece that awaits inspection", waits_for_master)
    proved require kept_waits_for_master

    master_inspects = is_master or cars.all_changes(before.cars, (_, was, now) => {
      rules.leaves_inspections(pieces_of(was), pieces_of(now))
    })

    kept_master_inspects =
      tx.keeps_rule("only the master passes, asks for or calls off an inspection", master_inspects)
    proved require kept_master_inspects

    no_way_round = is_master or cars.all_changes(before.cars, (_, was, now) => {
      rules.keeps_inspections_in_the_way(pieces_of(was), pieces_of(now))
    })

    kept_no_way_round =
      tx.keeps_rule("no apprentice's correction gets round an inspection", no_way_round)
    proved require kept_no_way_round

    record_is_fixed = is_master or cars.all_changes(before.cars, (_, was, now) => {
      was is none
        or was?.stage == :teardown
        or (now?.stage != :teardown and rules.keeps_record(pieces_of(was), pieces_of(now)))
    })

    kept_record_is_fixed = tx.keeps_rule(
      "after the teardown, only the master changes its counts or loosens its order",
      record_is_fixed,
    )
    proved require kept_record_is_fixed

    reports_stay = is_master or cars.all_changes(before.cars, (_, was, now) => {
      reports = was?.loose_bolts else return true
      now is some(car) and reports.all(report => car.loose_bolts.has(report))
    })

    kept_reports_stay =
      tx.keeps_rule("only the master can clear a report of loose bolts", reports_stay)
    proved require kept_reports_stay

    master_closes = is_master or cars.all_changes(before.cars, (_, was, now) => {
      now is some(car) and rules.is_open(car) and rules.is_open(was else car)
    })

    kept_master_closes = tx.keeps_rule("only the master closes or reopens a job", master_closes)
    proved require kept_master_closes

    stays_closed = cars.all_changes(before.cars, (_, was, now) => {
      closed = was else return true
      rules.is_open(closed) or now == Car { ..closed, stage: :reassembly, closed_at: none }
    })

    kept_stays_closed =
      tx.keeps_rule("all that can happen to a closed job is that it's reopened", stays_closed)
    proved require kept_stays_closed

    keeps_photos = photos.all_changes(before.photos, (key, _, _) => {
      cars.get(key.0) is some(car) and rules.is_open(car)
    })

    tx.guard_rule("only an open job's photos can change", keeps_photos)
  }

  // This runs after every change too, and a new release tests it on all the rows that it finds.
  fn invariants(before: State, after: State, edit checks: saved_state.Checks) {
    stays_done = after.cars.all_changes(before.cars, (_, was, now) => {
      rules.hides_nothing_unfinished(pieces_of(now))
        or not rules.hides_nothing_unfinished(pieces_of(was))
    })

    kept_stays_done = checks.keeps_rule("whatever is under a refitted piece is done", stays_done)
    proved require kept_stays_done

    is_whole = after.cars.all_changes(before.cars, (_, _, now) => {
      car = now else return true
      car.stage != :signed_off or rules.has_nothing_left(car)
    })

    kept_is_whole =
      checks.keeps_rule("a signed-off car has every piece done, and no bolt left over", is_whole)
    proved require kept_is_whole

    has_an_order = after.cars.all_changes(before.cars, (_, _, now) => {
      teardown = now?.teardown else return true
      rules.is_workable(teardown.pieces, order.for_putting_back(teardown))
    })

    checks.guard_rule("there's an order in which every piece can go back", has_an_order)
  }
}

fn pieces_of(car: Car?) -> Pieces { car?.teardown.pieces else Map() }

// Saves a car, and adds what was done to its history.
pub fn State.save(
  edit self,
  edit tx: saved_state.Tx,
  id: Str,
  take car: Car,
  text: Text,
  piece: Int? = none,
) {
  @cars.put(id, car)
  @add_to_history(edit tx, id, text, piece)
}

pub fn State.add_to_history(
  edit self,
  edit tx: saved_state.Tx,
  car_id: Str,
  text: Text,
  piece: Int? = none,
) {
  @history.insert((car_id, tx.new_id()), Entry { author_id: tx.user_id, at: tx.now, text, piece })
}
