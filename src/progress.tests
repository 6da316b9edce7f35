// Random work on a random engine, compared with a plain model of it.
import ./car { LooseBolts }
import ./cars
import ./model { Drawn, Model, Plain, Sighting, Slot, Small, TrayNumber, Work }
import ./order
import ./piece { Missing, PieceDetails }
import ./tray { Finding, LastCheck }

// `carry_on` does the model's next pieces of work.
pub type Step =
  | work(Slot, Work)
  | carry_on(Small)
  | record(Drawn)
  | check(TrayNumber, [Sighting; 3])

pub fn details_of(piece: Plain) -> PieceDetails {
  covered_by = piece.over.map(i => i + 1)
  PieceDetails { name: "Piece {piece.name}", tray: "{piece.tray}", bolts: piece.bolts, covered_by }
}

pub fn findings_of(plain: Model, tray: Int, seen: [Sighting; 3]) -> List<Finding> {
  plain.to_count(tray).map(at => Finding {
    number: at + 1,
    bolts: seen[at % 3].bolts,
    is_there: if plain.pieces[at].is_asked_after() { some(seen[at % 3].is_there) } else { none },
  })
}

pub fn corrected(was: PieceDetails, work: Work) -> PieceDetails {
  match work {
    :recount(bolts) => PieceDetails { ..was, bolts }
    :move_to(tray) => PieceDetails { ..was, tray: "{tray}" }
    :put_under(cover) if not was.covered_by.has(cover + 1) => PieceDetails {
      ..was,
      covered_by: was.covered_by + [cover + 1],
    }
    :take_from_under(cover) => PieceDetails {
      ..was,
      covered_by: was.covered_by.filter(it => it != cover + 1),
    }
    else => was
  }
}

fn do_work(edit engine: Teardown, number: Int, work: Work) {
  match work {
    :refit(count) => engine.refit(number, count)
    :refit_fully => engine.refit(number, engine.piece(number).details.bolts)
    :take_off => engine.take_off(number)
    :mark => engine.mark(number)
    :call_off => engine.call_off_inspection(number)
    :pass => engine.pass(number)
    :send_back => engine.send_back(number, "Again")
    :await_part(awaits_part) => engine.set_awaits_part(number, awaits_part)
    :delete => engine.delete(number)
    :settle(piece, bolts) => engine.settle(number, Missing { piece, bolts })
    :recount(_) | :put_under(_) | :take_from_under(_) | :move_to(_) => {
      // A correction that's refused relies on the store to undo it.
      var changed = copy engine
      changed.correct(number, corrected(engine.piece(number).details, work))
      engine = changed
    }
  }
}

// Takes a step in both, and expects that both allow it or both refuse it.
fn take_step(edit engine: Teardown, edit plain: Model, step: Step) {
  match step {
    :work(at, work) =>
      expect plain.work_on(at, work) != (do_work(edit engine, at + 1, work) fails _)
    :carry_on(count) => for _ in 0..=count {
      (at, work) = plain.next_work()
      expect plain.work_on(at, work) != (do_work(edit engine, at + 1, work) fails _)
    }
    :check(tray, seen) => {
      (findings, check) =
        (findings_of(plain, tray, seen), LastCheck { checker_id: "", at: Moment.epoch() })
      extra = some(engine.check("{tray}", findings, check)) catch _ { none }
      expect extra == plain.check(tray, seen)
    }
    :record(_) if plain.is_full() => {}
    :record(drawn) => {
      piece = plain.new_piece(drawn)
      expect plain.record(piece) != (engine.record(details_of(piece)) fails _)
    }
  }
}

fn strip(drawn: [Drawn]) -> (Teardown, Model) {
  var engine = Teardown {}, plain = Model {}
  for piece in drawn { take_step(edit engine, edit plain, :record(piece)) }
  (engine, plain)
}

fn as_car(teardown: Teardown, loose: [Small] = []) -> Car {
  loose_bolts = loose.map(n => LooseBolts { id: "", count: n + 1, place: "Floor", finder_id: "" })
  Car {
    details: cars.corolla(),
    booked_at: Moment.epoch(),
    stage: :reassembly,
    teardown,
    loose_bolts,
  }
}

test "each step, status and total, and the order, agree with the model" (
  drawn: [Drawn; 5],
  steps: List<Step>,
  loose: List<Small>,
) {
  var (engine, plain) = strip(drawn)
  for step in steps {
    take_step(edit engine, edit plain, step)
    for at in plain.slots() { expect status(engine, at + 1) == plain.status(at) }
    expect order.for_putting_back(engine) == plain.order().map(at => at + 1)

    car = as_car(engine, loose)
    expect tally(car) == plain.tally(loose.sum(n => n + 1))
    expect is_ready_to_sign_off(car) == (plain.is_whole() and loose.is_empty())
  }
}

test "with no corrections, the pieces go back in the reverse of how they came off" (
  drawn: [Drawn; 5],
) {
  expect order.for_putting_back(strip(drawn).0) == [5, 4, 3, 2, 1]
}

test "whatever has been done, following the order finishes the car" (
  drawn: [Drawn; 5],
  steps: List<Step>,
) {
  var (engine, plain) = strip(drawn)
  for step in steps { take_step(edit engine, edit plain, step) }
  for number in order.for_putting_back(engine) {
    missing = engine.piece(number).missing
    if not missing.is_nothing() { engine.settle(number, missing) }
    if status(engine, number) is :awaits_part { engine.set_awaits_part(number, false) }
    if status(engine, number) is :ready | :short_of_bolts {
      engine.refit(number, engine.piece(number).details.bolts)
    }

    if status(engine, number) is :awaits_inspection { engine.pass(number) }
  }

  expect is_ready_to_sign_off(as_car(engine)) == (engine.pieces.size > 0)
}
