// All that the page shows of one car.
import server/backend { User }
import ./access
import ./car { CarDetails }
import ./piece { PieceDetails }
import ./state { State }

pub data ShownPiece { key number: Int, details: PieceDetails }

// The pieces are in the order that they came off.
pub data Worksheet { id: Text, details: CarDetails, booked_at: Moment, pieces: List<ShownPiece> }

export query of_car(user: User, db: State, id: Text) -> Worksheet {
  car = access.car(db, user, id)
  pieces = car.teardown.pieces.map((number, piece) => ShownPiece { number, details: piece.details })
  Worksheet {
    id,
    details: car.details,
    booked_at: car.booked_at,
    pieces: pieces.sorted_by(piece => piece.number),
  }
}
