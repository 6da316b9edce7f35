// All that the page shows of one car.
import server/backend { User }
import ../share/missing { Missing }
import ./access { CarRef, MissingRef, PieceRef }
import ./account
import ./car { Car, CarDetails, Owner, Stage }
import ./order
import ./piece { Inspection, PieceDetails }
import ./progress { Status, Tally }
import ./shown_trays { ShownTray }
import ./state { State }

pub data ShownPiece {
  key number: Int,
  ref: PieceRef,
  details: PieceDetails,
  bolts_in: Int?,
  bolts_in_tray: Int,
  missing: Missing,
  missing_ref: MissingRef,
  inspection: Inspection,
  remark: Text?,
  status: Status,
  turn: Int,  // its place in the order for putting back, from 1
  photo_id: Text?,
  may_delete: Bool,
}

pub data ShownLooseBolts { key id: Text, count: Int, place: Text, finder: Text }

// The pieces are in the order that they came off.
pub data Worksheet {
  id: Text,
  details: CarDetails,
  booked_at: Moment,
  ref: CarRef,
  stage: Stage,
  closed_at: Moment?,
  is_ready_to_sign_off: Bool,
  tally: Tally,
  pieces: List<ShownPiece>,
  trays: List<ShownTray>,
  loose_bolts: List<ShownLooseBolts>,
  owner: Owner?,  // Only the master gets this.
  viewer_is_master: Bool,
}

export query of_car(user: User, db: State, id: Text) -> Worksheet {
  Worksheet(db, user, id, access.car(db, user, id))
}

pub fn Worksheet.new(db: State, user: User, id: Str, car: Car) -> Worksheet {
  Worksheet {
    id,
    details: car.details,
    booked_at: car.booked_at,
    ref: access.car_ref(db, id),
    stage: car.stage,
    closed_at: car.closed_at,
    is_ready_to_sign_off: progress.is_ready_to_sign_off(car),
    tally: progress.tally(car),
    pieces: shown_pieces(db, user, id, car),
    trays: shown_trays.of_car(db, id, car),
    loose_bolts: car.loose_bolts.map(found => ShownLooseBolts {
      id: found.id,
      count: found.count,
      place: found.place,
      finder: account.name_of(db, found.finder_id),
    }),
    owner: access.owner(db, user, id),
    viewer_is_master: access.is_master(user),
  }
}

fn shown_pieces(db: State, user: User, car_id: Str, car: Car) -> List<ShownPiece> {
  var shown = List<ShownPiece>()
  for index, number in order.for_putting_back(car.teardown) {
    piece = car.teardown.piece(number)
    shown.push(ShownPiece {
      number,
      ref: PieceRef { car_id, number, revision: piece.revision },
      details: piece.details,
      bolts_in: piece.bolts_in.map(count => Int(count)),
      bolts_in_tray: piece.bolts_in_tray(),
      missing: piece.missing,
      missing_ref: MissingRef { car_id, number, missing_revision: piece.missing_revision },
      inspection: piece.inspection,
      remark: piece.remark.map(it => Text(it)),
      status: progress.status(car.teardown, number),
      turn: index + 1,
      photo_id: access.photo(db, user, car_id, number)?.id,
      may_delete: access.may_delete(user, car, number) and car.teardown.is_deletable(number, piece),
    })
  }

  shown.sorted_by(piece => piece.number)
}
