// Random work on a random engine, compared with a plain model of it.
import ./order
import ./piece { PieceDetails }
import ./cars

type Small = Int where 0 <= it <= 3
type Slot = Int where 0 <= it <= 4

// Bit i of `over` says whether the i-th piece had to come off before this one.
data Drawn { bolts: Small, over: u8 }

type Step =
  | refit(Slot, Small)
  | refit_fully(Slot)
  | take_off(Slot)
  | mark(Slot)
  | pass(Slot)
  | send_back(Slot)

// `bolts_in` is -1 while the piece is in its tray.
data Plain {
  bolts: Int,
  over: List<Int>,
  bolts_in: Int = -1,
  is_marked: Bool = false,
  is_passed: Bool = false,
}

fn Plain.may_be_covered(self) -> Bool { @bolts_in == @bolts and (@is_passed or not @is_marked) }

// Looks all the way down, where the real code only looks one piece down.
fn is_clear_below(model: [Plain], at: Int) -> Bool {
  for i, piece in model {
    if piece.over.has(at) and not (piece.may_be_covered() and is_clear_below(model, i)) {
      return false
    }
  }

  true
}

// Returns whether the step is allowed, and takes it if so.
fn take_plain_step(edit model: List<Plain>, step: Step) -> Bool {
  (:refit(at, _) | :refit_fully(at) | :take_off(at) | :mark(at) | :pass(at) | :send_back(at)) = step
  is_clear = is_clear_below(model, at)
  is_in_sight = model[at].over.all(i => model[i].bolts_in < 0)
  piece = copy model[at]
  is_waiting = piece.is_marked and not piece.is_passed
  (is_allowed, after) = match step {
    :refit(_, count) =>
      (is_clear and piece.bolts_in < count <= piece.bolts, Plain { ..piece, bolts_in: count })
    :refit_fully(_) =>
      (is_clear and piece.bolts_in < piece.bolts, Plain { ..piece, bolts_in: piece.bolts })
    :take_off(_) =>
      (is_in_sight and piece.bolts_in >= 0, Plain { ..piece, bolts_in: -1, is_passed: false })
    :mark(_) => (is_in_sight and not piece.is_marked, Plain { ..piece, is_marked: true })
    :pass(_) => (is_waiting and piece.bolts_in == piece.bolts, Plain { ..piece, is_passed: true })
    :send_back(_) => (is_waiting and piece.bolts_in >= 0, Plain { ..piece, bolts_in: -1 })
  }

  if is_allowed { model[at] = after }
  is_allowed
}

fn take_step(edit engine: Teardown, step: Step) {
  match step {
    :refit(at, count) => engine.refit(at + 1, count)
    :refit_fully(at) => engine.refit(at + 1, engine.piece(at + 1).details.bolts)
    :take_off(at) => engine.take_off(at + 1)
    :mark(at) => engine.mark(at + 1)
    :pass(at) => engine.pass(at + 1)
    :send_back(at) => engine.send_back(at + 1, "Again")
  }
}

fn strip(drawn: [Drawn]) -> (Teardown, List<Plain>) {
  var engine = Teardown {}, model = List<Plain>()
  for at, piece in drawn {
    over = List.filled_by(at, i => i).filter(i => ((piece.over >> i) & 1) == 1)
    covered_by = over.map(i => i + 1)
    _ = engine.record(PieceDetails { name: "Piece", tray: "A", bolts: piece.bolts, covered_by })
    model.push(Plain { bolts: piece.bolts, over })
  }

  (engine, model)
}

fn as_car(teardown: Teardown) -> Car {
  Car { details: cars.corolla(), booked_at: Moment.epoch(), stage: :reassembly, teardown }
}

test "each step, status and total agrees with the model" (drawn: [Drawn; 5], steps: List<Step>) {
  var (engine, model) = strip(drawn)
  for step in steps {
    expect take_plain_step(edit model, step) != (take_step(edit engine, step) fails _)
    for at, piece in model {
      is_ready = piece.bolts_in < 0 and is_clear_below(model, at)
      expect (status(engine, at + 1) is :ready) == is_ready
      expect (status(engine, at + 1) is :done) == piece.may_be_covered()
    }

    fitted = model.filter(piece => piece.bolts_in >= 0)
    totals = tally(as_car(engine))
    expect totals.pieces_on == fitted.size
      and totals.bolts_in == fitted.sum(piece => piece.bolts_in)
    expect totals.bolts_left_over == fitted.sum(piece => piece.bolts - piece.bolts_in)
  }
}

type Change = work(Step) | recount(Slot, Small) | put_under(Slot, Slot) | delete(Slot)

fn make_change(edit engine: Teardown, change: Change) {
  match change {
    :work(step) => take_step(edit engine, step)
    :recount(at, bolts) =>
      engine.correct(at + 1, PieceDetails { ..engine.piece(at + 1).details, bolts })
    :put_under(at, cover) => {
      engine.correct(at + 1, PieceDetails {
        ..engine.piece(at + 1).details,
        covered_by: [cover + 1],
      })
    }
    :delete(at) => engine.delete(at + 1)
  }
}

test "whatever has been done, following the order finishes the car" (
  drawn: [Drawn; 5],
  changes: List<Change>,
) {
  var (engine, _) = strip(drawn)
  for change in changes {
    // The store undoes a change that's refused.
    before = copy engine
    make_change(edit engine, change) catch _ { engine = before }
  }

  for number in order.for_putting_back(engine) {
    if status(engine, number) is :ready | :short_of_bolts {
      engine.refit(number, engine.piece(number).details.bolts)
    }

    if status(engine, number) is :awaits_inspection { engine.pass(number) }
  }

  expect is_ready_to_sign_off(as_car(engine))
}
