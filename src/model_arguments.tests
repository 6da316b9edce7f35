// Turns the model's pieces and work into the arguments that the real code takes.
import ./piece { PieceDetails }
import ./piece_model { Model, Plain, Sighting, Work }
import ./teardown { Finding }

pub fn details_of(piece: Plain) -> PieceDetails {
  covered_by = piece.over.map(i => i + 1)
  PieceDetails { name: "Piece {piece.name}", tray: "{piece.tray}", bolts: piece.bolts, covered_by }
}

pub fn findings_of(plain: Model, tray: Int, seen: [Sighting; 3]) -> List<Finding> {
  plain.to_count(tray).map(at => Finding {
    number: at + 1,
    bolts: seen[at % 3].bolts,
    is_there: if plain.pieces[at].is_asked_after() { some(seen[at % 3].is_there) } else { none },
  })
}

pub fn corrected(was: PieceDetails, work: Work) -> PieceDetails {
  match work {
    :recount(bolts) => PieceDetails { ..was, bolts }
    :move_to(tray) => PieceDetails { ..was, tray: "{tray}" }
    :put_under(cover) if not was.covered_by.has(cover + 1) => PieceDetails {
      ..was,
      covered_by: was.covered_by + [cover + 1],
    }
    :take_from_under(cover) => PieceDetails {
      ..was,
      covered_by: was.covered_by.filter(it => it != cover + 1),
    }
    else => was
  }
}
