// Random work on a random engine, compared with a plain model of it.
import ../share/missing { Missing }
import ./car { LooseBolts }
import ./helpers { corolla }
import ./model_arguments { corrected, details_of, findings_of }
import ./order
import ./piece_model { Drawn, Model, Sighting, Slot, Small, TrayNumber, Work }
import ./tray_record { LastCheck }

// `carry_on` does the model's next pieces of work.
pub type Step =
  | work(Slot, Work)
  | carry_on(Small)
  | record(Drawn)
  | check(TrayNumber, [Sighting; 3])

fn do_work(edit engine: Teardown, number: Int, work: Work) {
  match work {
    :refit(count) => engine.refit(number, count)
    :refit_fully => engine.refit(number, engine.piece(number).details.bolts)
    :take_off => engine.take_off(number)
    :mark => engine.mark(number)
    :call_off => engine.call_off_inspection(number)
    :pass => engine.pass(number)
    :send_back => engine.send_back(number, "Again")
    :await_part(awaits_part) => engine.set_awaits_part(number, awaits_part)
    :delete => engine.delete(number)
    :settle(piece, bolts) => engine.settle(number, Missing { piece, bolts })
    :recount(_) | :put_under(_) | :take_from_under(_) | :move_to(_) => {
      // A correction that's refused relies on the store to undo it.
      var changed = copy engine
      changed.correct(number, corrected(engine.piece(number).details, work))
      engine = changed
    }
  }
}

// Takes a step in both, and expects that both allow it or both refuse it.
fn take_step(edit engine: Teardown, edit plain: Model, step: Step) {
  match step {
    :work(at, work) =>
      expect plain.work_on(at, work) != (do_work(edit engine, at + 1, work) fails _)
    :carry_on(count) => for _ in 0..=count {
      (at, work) = plain.next_work()
      expect plain.work_on(at, work) != (do_work(edit engine, at + 1, work) fails _)
    }
    :check(tray, seen) => {
      (findings, check) =
        (findings_of(plain, tray, seen), LastCheck { checker_id: "", at: Moment.epoch() })
      extra = some(engine.record_check("{tray}", findings, check)) catch _ { none }
      expect extra == plain.check(tray, seen)
    }
    :record(_) if plain.is_full() => {}
    :record(drawn) => {
      piece = plain.new_piece(drawn)
      expect plain.record(piece) != (engine.record(details_of(piece)) fails _)
    }
  }
}

fn strip(drawn: [Drawn]) -> (Teardown, Model) {
  var engine = Teardown {}, plain = Model {}
  for piece in drawn { take_step(edit engine, edit plain, :record(piece)) }
  (engine, plain)
}

fn as_car(teardown: Teardown, loose: [Small] = []) -> Car {
  loose_bolts = loose.map(n => LooseBolts { id: "", count: n + 1, place: "Floor", finder_id: "" })
  Car { details: corolla(), booked_at: Moment.epoch(), stage: :reassembly, teardown, loose_bolts }
}

test "each step, status and total, and the order, agree with the model" (
  drawn: [Drawn; 5],
  steps: List<Step>,
  loose: List<Small>,
) {
  var (engine, plain) = strip(drawn)
  for step in steps {
    take_step(edit engine, edit plain, step)
    for at in plain.slots() { expect status(engine, at + 1) == plain.status(at) }
    expect order.for_putting_back(engine) == plain.order().map(at => at + 1)

    car = as_car(engine, loose)
    expect tally(car) == plain.tally(loose.sum(n => n + 1))
    expect is_ready_to_sign_off(car) == (plain.is_whole() and loose.is_empty())
  }
}

test "with no corrections, the pieces go back in the reverse of how they came off" (
  drawn: [Drawn; 5],
) {
  expect order.for_putting_back(strip(drawn).0) == [5, 4, 3, 2, 1]
}

test "whatever has been done, following the order finishes the car" (
  drawn: [Drawn; 5],
  steps: List<Step>,
) {
  var (engine, plain) = strip(drawn)
  for step in steps { take_step(edit engine, edit plain, step) }
  for number in order.for_putting_back(engine) {
    missing = engine.piece(number).missing
    if not missing.is_nothing() { engine.settle(number, missing) }
    if status(engine, number) is :awaits_part { engine.set_awaits_part(number, false) }
    if status(engine, number) is :ready | :short_of_bolts {
      engine.refit(number, engine.piece(number).details.bolts)
    }

    if status(engine, number) is :awaits_inspection { engine.pass(number) }
  }

  expect is_ready_to_sign_off(as_car(engine)) == (engine.pieces.size > 0)
}
