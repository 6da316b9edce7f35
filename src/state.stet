// What the server saves, and the rules that it follows. Rows are held in memory, and each change is
// synced to a log on disk before the reply is sent.
import server/backend_uploads { SavedFile }
import server/members
import server/private_rows { Private }
import server/saved_state
import server/store
import ../share/spelling { plate_key }
import ./car { Car, Owner }
import ./roles { Role }
import ./rules

pub type UserName = Text
  where not it.is_blank() and it.char_count() <= 100, "Enter a name of up to 100 characters."

pub data CarIndexes { open_plate: store.Index<Text> }

pub CarIndexes is store.Indexes<Text, Car> {
  // A car has one open job at a time.
  fn add_keys(edit self, _id: Text, car: Car) {
    if not car.is_closed() { @open_plate.add_unique(plate_key(car.details.plate)) }
  }
}

// One line of a car's history. `text` follows the author's name, as in "Kofi took off…".
pub data Entry { author_id: Text, at: Moment, text: Text, piece: Int? = none }

// The page is sent just `contact`, and not whatever is added here later.
pub data OwnerRow { contact: Owner }

pub data Photo { id: Text, file: SavedFile }

pub type State {
  // By user id. Show these to others, and not email addresses.
  pub names: store.Table<Text, UserName> = store.Table(),
  pub cars: store.Table<Text, Car, store.InMemory, CarIndexes> = store.Table(),  // by id
  pub history: store.Table<(Text, Text), Entry> = store.Table(),                 // by car and id
  pub photos: store.Table<(Text, Int), Photo> = store.Table(),                   // by car and piece
  pub owners: store.Table<Text, Private<OwnerRow>> = store.Table(),              // by car

  // The lines about owners, which only the master sees. In `history`, its size and its ids would
  // give them away. The key is the car, the id of the line that this follows, and a serial number.
  pub owner_history: store.Table<(Text, Text, Int), Entry> = store.Table(),

  // The id of whoever last sent each person's invitation, by that person's id. An earlier release
  // didn't record it.
  pub inviters: store.Table<Text, Text> = store.Table(),
}

pub State is store.Tables

pub const database = saved_state.Database<State>.new()

// Users sign in with an email address that they've shown is theirs. Their session is in a cookie.
pub const store_options: saved_state.Options = saved_state.Options {
  members: members.Options {
    token_transport: :cookie,
    names: :confirmed_emails,
    top_role: Role.master.rank(),  // so that a master who leaves can be removed by another
  },
}

pub State is saved_state.Stored {
  keeps_members = true
  keeps_jobs = true
  keeps_files = true
  staff_role = Role.master.rank()  // The lowest rank for an export that takes `Staff`.

  // This runs after every change, whichever mutation, job or sign-up made it. If a rule is broken,
  // nothing is saved. One that has a `proved require` is also proved for every mutation.
  fn rules(before: State, after: State, edit tx: saved_state.Tx) {
    // A new table won't compile until it's listed here. Give it a rule.
    State { names: _, owners: _, cars: _, history: _, owner_history: _, photos: _, inviters: _ } =
      after
    is_master = tx.role >= Role.master.rank()

    // A job or a public export has the id "". Any change to a job's record adds a line, by the
    // rules below, so this covers all of it.
    tx.guard_rule(
      "a stranger changes nothing",
      tx.user_id != "" or rules.adds_no_line(before, after),
    )

    closes = tx.keeps_rule(
      "only the master closes or reopens a job",
      is_master or rules.closes_and_reopens_nothing(before, after),
    )
    proved require closes

    cars_stay = tx.keeps_rule("no job's record is deleted", rules.deletes_no_job(before, after))
    proved require cars_stay

    stays_closed = tx.keeps_rule(
      "all that can happen to a closed job is that it's reopened",
      rules.only_reopens_closed_jobs(before, after),
    )
    proved require stays_closed

    rest_stays = tx.keeps_rule(
      "only an open job's owner, photos and history can change",
      rules.leaves_rest_of_closed_jobs(before, after),
    )
    proved require rest_stays

    in_order = tx.keeps_rule(
      "a piece goes on only after all that it covered, with all their bolts",
      rules.refits_in_order(before, after),
    )
    proved require in_order

    waits = tx.keeps_rule(
      "nobody covers a piece that awaits inspection",
      rules.waits_for_master(before, after),
    )
    proved require waits

    is_stripped = tx.keeps_rule(
      "nothing is refitted until the teardown is finished",
      rules.refits_only_after_teardown(before, after),
    )
    proved require is_stripped

    finishes = tx.keeps_rule(
      "finishing a teardown takes a piece, and can't be undone",
      rules.finishes_teardowns_once(before, after),
    )
    proved require finishes

    stage_stays = tx.keeps_rule(
      "closing or reopening a job neither finishes its teardown nor undoes a finished one",
      rules.closing_and_reopening_leave_teardown(before, after),
    )
    proved require stage_stays

    has_pieces = tx.keeps_rule(
      "a job with no pieces isn't signed off",
      rules.signs_off_no_empty_job(before, after),
    )
    proved require has_pieces

    has_parts = tx.keeps_rule(
      "a piece that needs a new part can't be refitted",
      rules.waits_for_parts(before, after),
    )
    proved require has_parts

    comes_off = tx.keeps_rule(
      "a piece has to come off before it loses bolts or is deleted",
      rules.keeps_what_is_on(before, after),
    )
    proved require comes_off

    was_seen = tx.keeps_rule(
      "a pass is for a piece as it stood, and a new bolt count needs a new one",
      rules.passes_only_what_was_seen(before, after),
    )
    proved require was_seen

    inspects = tx.keeps_rule(
      "only the master passes, asks for or calls off an inspection",
      is_master or rules.leaves_inspections(before, after),
    )
    proved require inspects

    no_way_round = tx.keeps_rule(
      "no apprentice's correction gets round an inspection",
      is_master or rules.dodges_no_inspection(before, after),
    )
    proved require no_way_round

    names_differ = tx.keeps_rule(
      "no piece is given the name of another piece of its job",
      rules.repeats_no_name(before, after),
    )
    proved require names_differ

    counts_stay = tx.keeps_rule(
      "after the teardown, only the master changes its counts or loosens its order",
      is_master or rules.keeps_finished_teardowns(before, after),
    )
    proved require counts_stay

    bolts_stay = tx.keeps_rule(
      "only the master lowers the bolt count of a piece that's marked or covers another",
      is_master or rules.keeps_bolts_relied_on(before, after),
    )
    proved require bolts_stay

    reports_stay = tx.keeps_rule(
      "only the master can clear a report of loose bolts",
      is_master or rules.keeps_loose_bolts(before, after),
    )
    proved require reports_stay

    is_at_hand = tx.keeps_rule(
      "nothing that's missing is recorded as put back",
      rules.refits_nothing_missing(before, after),
    )
    proved require is_at_hand

    stays_missing = tx.keeps_rule(
      "only the master lessens what's missing",
      is_master or rules.keeps_what_is_missing(before, after),
    )
    proved require stays_missing

    settles_first = tx.keeps_rule(
      "nobody deletes or recounts a piece while anything of it is missing",
      rules.keeps_counts_while_missing(before, after),
    )
    proved require settles_first

    only_counts = tx.keeps_rule(
      "a check changes no piece's bolt count",
      rules.checks_leave_counts(before, after),
    )
    proved require only_counts

    is_recorded =
      tx.keeps_rule("every change to a car is in its history", rules.is_in_history(before, after))
    proved require is_recorded

    is_honest = tx.keeps_rule(
      "the history is only added to, and in one's own name",
      rules.only_adds_own_history(before, after, tx.user_id),
    )
    proved require is_honest

    names_stay = tx.keeps_rule(
      "only the master changes people's names",
      is_master or rules.leaves_names(before, after, tx.user_id),
    )
    proved require names_stay

    owners_stay = tx.keeps_rule(
      "only the master notes who owns a car",
      is_master or rules.leaves_owners(before, after),
    )
    proved require owners_stay

    tx.guard_rule(
      "no invitation outlasts its sender's being a master",
      rules.has_only_masters_invitations(after, tx.members),
    )
  }

  // This runs after every change too, and a new release tests it on all the rows that it finds.
  fn invariants(before: State, after: State, edit checks: saved_state.Checks) {
    stays_done = checks.keeps_rule(
      "whatever is under a refitted piece is done",
      rules.hides_nothing(before, after),
    )
    proved require stays_done

    is_whole = checks.keeps_rule(
      "a signed-off car has every piece done, and nothing missing or left over",
      rules.signs_off_only_whole_cars(before, after),
    )
    proved require is_whole

    has_an_order = rules.leaves_an_order(before, after)
    checks.guard_rule("there's an order in which every piece can go back", has_an_order)
  }
}

// Saves a car, and adds what was done to its history.
pub fn State.save(
  edit self,
  edit tx: saved_state.Tx,
  id: Str,
  take car: Car,
  text: Text,
  piece: Int? = none,
) {
  @cars.put(id, car)
  @add_to_history(edit tx, id, text, piece)
}

pub fn State.add_to_history(
  edit self,
  edit tx: saved_state.Tx,
  car_id: Str,
  text: Text,
  piece: Int? = none,
) {
  @history.insert((car_id, tx.new_id()), Entry { author_id: tx.user_id, at: tx.now, text, piece })
}

// This makes no new id, since the gap would show in the ids that apprentices see.
pub fn State.add_to_owner_history(edit self, tx: saved_state.Tx, car_id: Str, text: Text) {
  latest = @history.all().under(car_id).reversed().limit(1).keys()
  key = (Text(car_id), latest.first()?.1 else "", @owner_history.count_under(car_id))
  @owner_history.insert(key, Entry { author_id: tx.user_id, at: tx.now, text })
}
