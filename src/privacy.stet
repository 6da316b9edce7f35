// Proves that nothing an apprentice reads depends on who owns a car. Nothing calls this code, and
// main.stet imports it to have it proved.
import calls { Edit }
import server/backend { Now, Tx, User }
import ./account
import ./car { Owner }
import ./cars
import ./closing
import ./history
import ./owners
import ./roles { Role }
import ./round
import ./state { State }
import ./storeroom
import ./worksheet

type Outcome<T, E> = replied(T) | refused(E)

fn outcome<T, E>(call: fn() -> T fails E) -> Outcome<T, E> {
  :replied(call() catch refusal { return :refused(refusal) })
}

fn with_owners_of(other: State, db: State) -> State {
  var changed = copy db
  changed.owners = copy other.owners
  changed.owner_history = copy other.owner_history
  changed
}

// ## Reading

// Every query that doesn't take `Staff`, with its arguments. Add a case for each new one.
pub type Query =
  | me
  | in_yard
  | closed_jobs
  | worksheet(car_id: Text)
  | car_history(car_id: Text, before: Text?)
  | piece_history(car_id: Text, number: Int)
  | round
  | round_size
  | shelves(now: Now)

// An apprentice gets the same answer, whatever other owners the cars might have had, or none.
pub fn no_query_depends_on_owners(
  db: State,
  other: State,
  user: User,
  query: Query,
) -> ProofOnly<Bool> fails nothing {
  claim result

  if user.role >= Role.master.rank() { return proof_only(true) }
  changed = with_owners_of(other, db)
  match query {
    :me => reads_alike(db, changed, it => account.me(user, it))
    :in_yard => reads_alike(db, changed, it => cars.in_yard(user, it))
    :closed_jobs => reads_alike(db, changed, it => closing.list(user, it))
    :worksheet(id) => reads_alike(db, changed, it => worksheet.of_car(user, it, id))
    :car_history(id, before) => reads_alike(db, changed, it => history.of_car(user, it, id, before))
    :piece_history(id, number) =>
      reads_alike(db, changed, it => history.of_piece(user, it, id, number))
    :round => reads_alike(db, changed, it => round.cars(user, it))
    :round_size => reads_alike(db, changed, it => round.size(user, it))
    :shelves(now) => reads_alike(db, changed, it => storeroom.shelves(user, it, now))
  }
}

// Whether both give the same reply, or the same refusal.
fn reads_alike<T, E>(db: State, changed: State, ask: fn(State) -> T fails E) -> ProofOnly<Bool>
    fails nothing {
  first = outcome(() => ask(db))
  second = outcome(() => ask(changed))
  proof_only(identical(first, second))
}

// ## Writing

// Noting an owner changes only the two tables that no apprentice's query depends on.
pub fn noting_an_owner_leaves_no_trace(
  edit db: State,
  edit tx: Tx,
  user: User,
  car_id: Text,
  change: Edit<Owner>,
) -> ProofOnly<Bool> fails nothing {
  claim result

  before = copy db
  _ = outcome(() => owners.update(user, edit db, edit tx, car_id, change))
  after = with_owners_of(before, db)
  proof_only(identical(after, before))
}
