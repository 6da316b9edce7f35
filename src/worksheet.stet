// All that the page shows of one car.
import server/backend { User }
import ./access { PieceRef }
import ./car { CarDetails }
import ./piece { PieceDetails }
import ./state { State }

pub data ShownPiece { key number: Int, ref: PieceRef, details: PieceDetails, bolts_in: Int? }

// The pieces are in the order that they came off.
pub data Worksheet { id: Text, details: CarDetails, booked_at: Moment, pieces: List<ShownPiece> }

export query of_car(user: User, db: State, id: Text) -> Worksheet {
  car = access.car(db, user, id)
  pieces = car.teardown.pieces.map((number, piece) => ShownPiece {
    number,
    ref: PieceRef { car_id: id, number, revision: piece.revision },
    details: piece.details,
    bolts_in: piece.bolts_in,
  })

  Worksheet {
    id,
    details: car.details,
    booked_at: car.booked_at,
    pieces: pieces.sorted_by(piece => piece.number),
  }
}
