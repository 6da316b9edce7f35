// Who did what to a car, and when.
import server/backend { User }
import ./access
import ./account
import ./state { Entry, State }

pub data Line { key id: Text, author: Text, at: Moment, text: Text }

// `next` is what to pass as `before` for older lines, if there are any.
pub data Lines { lines: List<Line>, next: Text? }

const page_size = 50

// The newest comes first.
export query of_car(user: User, db: State, car_id: Text, before: Text?) -> Lines {
  newest_first = access.history(db, user, car_id).reversed()
  page = newest_first.page(before else "", page_size, (key, entry) => some(line(db, key.1, entry)))
  lines = page.items.flat_map(it => owner_lines_after(db, user, car_id, it.id) + [it])
  Lines { lines, next: page.next }
}

fn owner_lines_after(db: State, user: User, car_id: Str, id: Str) -> List<Line> {
  newest_first = access.owner_lines(db, user, car_id, id).reversed()
  newest_first.map(((serial, entry)) => line(db, "{id}/{serial}", entry))
}

// The oldest comes first.
export query of_piece(user: User, db: State, car_id: Text, number: Int) -> List<Line> {
  var lines = List<Line>()
  for row in access.history(db, user, car_id) {
    entry = row.value()
    if entry.piece == number { lines.push(line(db, row.key().1, entry)) }
  }

  lines
}

fn line(db: State, id: Str, entry: Entry) -> Line {
  Line { id, author: account.name_of(db, entry.author_id), at: entry.at, text: entry.text }
}
