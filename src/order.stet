// The order for putting a car's pieces back.
import ./teardown { Teardown }

// Returns the pieces' numbers, each after all that it covers. Where there's a choice, the last one
// off goes back first. Pieces that cover each other in a loop are left out.
pub fn for_putting_back(teardown: Teardown) -> List<Int> {
  var unplaced_under = Map<Int, Int>()
  for number, _ in teardown.pieces { unplaced_under[number] = 0 }
  for _, piece in teardown.pieces {
    for cover in piece.details.covered_by { unplaced_under[cover] += 1 }
  }

  var order = List<Int>()
  loop {
    free =
      unplaced_under.filter_map((number, count) => if count == 0 { some(number) } else { none })
    next = free.max() else return order
    order.push(next)
    unplaced_under.swap_remove(next)
    for cover in teardown.pieces[next].details.covered_by { unplaced_under[cover] -= 1 }
  }
}
