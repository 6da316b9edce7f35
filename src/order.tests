import ./helpers { details }
import ./piece { Piece }

// Each list has the numbers of the pieces that cover one piece.
fn with_covers(covers: List<List<Int>>) -> Teardown {
  var engine = Teardown {}
  for i, covered_by in covers {
    engine.pieces[i + 1] = Piece { details: details("Piece", 1, covered_by) }
  }

  engine
}

expect for_putting_back(Teardown {}).is_empty()
expect for_putting_back(with_covers([[], [], [1], [3]])) == [4, 3, 2, 1]

// Piece 3 was recorded late, and had really come off before piece 2.
expect for_putting_back(with_covers([[], [1, 3], []])) == [2, 3, 1]
expect for_putting_back(with_covers([[2], [1], [1]])) == [3]
