// The order for putting a car's pieces back.
import ./teardown { Teardown }

// Returns the pieces' numbers, each after all that it covers. Where there's a choice, the last one
// off goes back first. Pieces that cover each other in a loop are left out.
pub fn for_putting_back(teardown: Teardown) -> List<Int> {
  claim every turn in 0..result.size { is_next(teardown, result[..turn], result[turn]) }
  claim every number, _ in teardown.pieces { not may_follow(teardown, result, number) }

  var unplaced_under = count_under_each(teardown), order = List<Int>()
  loop {
    invariant every turn in 0..order.size { is_next(teardown, order[..turn], order[turn]) }
    invariant counts_unplaced(unplaced_under, teardown, order)

    prove every number: Int {
      (unplaced_under.get(number) == 0) == may_follow(teardown, order, number)
    } by {
      none_left_means_free(teardown, order, number)
    }

    next = last_with_none(unplaced_under) else return order
    prove is_next(teardown, order, next)
    prove every number: Int {
      links_left(teardown, order + [next], number)
        == links_left(teardown, order, number) - links(teardown, next, number)
    } by {
      placing_takes_links(teardown, order, next, number)
    }

    spec placed = order
    order.push(next)
    prove every turn in 0..=placed.size { order[..turn] == placed[..turn] }
    unplaced_under.swap_remove(next)
    add_to_each(edit unplaced_under, teardown.pieces[next].details.covered_by, -1)
  }
}

// How many pieces are directly under each one.
fn count_under_each(teardown: Teardown) -> Map<Int, Int> {
  claim counts_unplaced(result, teardown, [])

  numbers = teardown.pieces.keys()
  var counts = Map<Int, Int>()
  for number in numbers { counts[number] = 0 }
  for at, under in numbers {
    invariant every number: Int { counts.has(number) == teardown.pieces.has(number) }
    invariant every number, count in counts {
      count == numbers[..at].sum(other => links(teardown, other, number))
    }

    add_to_each(edit counts, teardown.pieces[under].details.covered_by, 1)
  }

  counts
}

fn add_to_each(edit counts: Map<Int, Int>, covers: [Int], step: Int) {
  claim every number: Int { counts.has(number) == (old counts).has(number) }
  claim every number, count in counts {
    count == (old counts)[number] + step * covers.count(it => it == number)
  }

  for at, cover in covers {
    invariant every number: Int { counts.has(number) == (old counts).has(number) }
    invariant every number, count in counts {
      count == (old counts)[number] + step * covers[..at].count(it => it == number)
    }

    counts[cover] += step
  }
}

fn last_with_none(counts: Map<Int, Int>) -> Int? {
  claim if result is some(last) { counts.get(last) == 0 }
  claim every number, count in counts {
    if count == 0 { result is some(last) and number <= last }
  }

  counts.filter_map((number, count) => if count == 0 { some(number) } else { none }).max()
}

// ## What the claims mean

// It hasn't had its turn, and all that it covers have.
spec fn may_follow(teardown: Teardown, placed: [Int], number: Int) -> Bool {
  teardown.pieces.has(number) and not placed.has(number) and every other, under in teardown.pieces {
    if under.details.covered_by.has(number) { placed.has(other) }
  }
}

// It's the last to have come off, of the pieces that may follow.
spec fn is_next(teardown: Teardown, placed: [Int], number: Int) -> Bool {
  may_follow(teardown, placed, number) and every other, _ in teardown.pieces {
    if may_follow(teardown, placed, other) { other <= number }
  }
}

// ## Why the counts give that order

spec fn links(teardown: Teardown, under: Int, cover: Int) -> Int {
  if teardown.pieces.get(under) is some(piece) {
    piece.details.covered_by.count(it => it == cover)
  } else {
    0
  }
}

spec fn link_left(teardown: Teardown, placed: [Int], under: Int, cover: Int) -> Int {
  if placed.has(under) { 0 } else { links(teardown, under, cover) }
}

spec fn links_left(teardown: Teardown, placed: [Int], cover: Int) -> Int {
  teardown.pieces.keys().sum(under => link_left(teardown, placed, under, cover))
}

spec fn counts_unplaced(counts: Map<Int, Int>, teardown: Teardown, placed: [Int]) -> Bool {
  (every number: Int {
    counts.has(number) == (teardown.pieces.has(number) and not placed.has(number))
  }) and every number, count in counts { count == links_left(teardown, placed, number) }
}

proof fn none_left_means_free(teardown: Teardown, placed: [Int], cover: Int) {
  claim (links_left(teardown, placed, cover) == 0) == every other, under in teardown.pieces {
    if under.details.covered_by.has(cover) { placed.has(other) }
  }
}

proof fn placing_takes_links(teardown: Teardown, placed: [Int], next: Int, cover: Int) {
  require teardown.pieces.has(next) and not placed.has(next)
  claim links_left(teardown, placed + [next], cover)
    == links_left(teardown, placed, cover) - links(teardown, next, cover)

  numbers = teardown.pieces.keys()
  if numbers.find(next) is some(at) {
    sum_differs_at(
      numbers,
      at,
      under => link_left(teardown, placed + [next], under, cover),
      under => link_left(teardown, placed, under, cover),
    )
  }
}
