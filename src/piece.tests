// No mutation makes such a piece, so nothing else would notice if Piece's `where` were loosened.
import sim
import tasks
import ./helpers { details }

// The piece came off with ten bolts.
fn can_exist(bolts_in: BoltCount?, inspection: Inspection, missing: Missing = Missing {}) -> Bool {
  sim.allow_panics(1)
  _ = tasks.isolated(() => Piece {
    details: details("Head", 10),
    bolts_in,
    inspection,
    missing,
  }) catch _ {
    return false
  }

  true
}

test "no piece has more bolts in than came out" {
  expect can_exist(10, :not_wanted) and not can_exist(11, :not_wanted)
}

test "a pass stands only while the piece is on with all its bolts" {
  expect can_exist(10, :passed) and not can_exist(each(none, some(0), some(9)), :passed)
}

test "nothing is both on the car and missing" {
  expect can_exist(9, :not_wanted, missing: Missing { bolts: 1 })
  expect can_exist(none, :not_wanted, missing: Missing { piece: true, bolts: 10 })
  expect not can_exist(9, :not_wanted, missing: each(Missing { bolts: 2 }, Missing { piece: true }))
}
