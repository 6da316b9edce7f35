// What the lists of pieces share.
import icons { Icon }
import router
import ../../share/missing { Missing }
import ../../src/access { PieceRef }
import ../../src/progress { Status }
import ../../src/worksheet { ShownPiece, Worksheet }
import ./layout { TrayTag }
import ./words

// The pieces that had to come off before this one.
pub fn over(car: Worksheet, piece: ShownPiece) -> List<ShownPiece> {
  car.pieces.filter(other => piece.details.covered_by.has(other.number))
}

// The pieces that this one covers.
pub fn under(car: Worksheet, piece: ShownPiece) -> List<ShownPiece> {
  car.pieces.filter(other => other.details.covered_by.has(piece.number))
}

// In the order for putting back.
pub fn with_status(car: Worksheet, status: Status) -> List<ShownPiece> {
  car.pieces.filter(piece => piece.status == status).sorted_by(piece => piece.turn)
}

pub fn with_anything_missing(car: Worksheet) -> List<ShownPiece> {
  car.pieces.filter(piece => not piece.missing.is_nothing()).sorted_by(piece => piece.turn)
}

// The open piece is in the address, so that Back closes it. On his round, the master stays there.
pub fn open(ref: PieceRef) {
  if router.segments().first() == "round" {
    router.step("/round?car={ref.car_id}&piece={ref.number}")
  } else {
    router.step(router.with_current_query("/cars/{ref.car_id}?piece={ref.number}"))
  }
}

// The work that the person who is looking can do on a piece now.
fn next_step(car: Worksheet, piece: ShownPiece) -> Text? {
  if car.stage is not :reassembly { return none }
  match piece.status {
    :ready => "Refit"
    :short_of_bolts => "Add bolts"
    :awaits_inspection if car.viewer_is_master => "Inspect"
    else => none
  }
}

// A row that opens its piece. `children` is the line under its name.
pub view PieceRow(car: Worksheet, piece: ShownPiece, children: view()) {
  <li class="piece-row">
    <span class="mark {words.tone(piece.status)}"><StatusIcon status={piece.status}/></span>
    <div class="piece-body">
      <div>
        <div class="piece-title">
          <button class="plain stretched" on.click={open(piece.ref)}>
            <strong>{piece.details.name}</strong>
          </button>
          if piece.photo_id is not none { <Icon name={icons.camera} class="muted"/> }
          <InspectionBadge piece={piece}/>
          <MissingBadge missing={piece.missing}/>
        </div>
        <small>children()</small>
      </div>
      if piece.bolts_in != piece.details.bolts { <TrayTag name={piece.details.tray}/> }
    </div>
    if next_step(car, piece) is some(label) {
      <span class="button verb wide-only" aria-hidden="true">{label}</span>
      <Icon name={icons.chevron_right} class="narrow-only"/>
    }
  </li>
}

view StatusIcon(status: Status) {
  match status {
    :awaits_part => <Icon name={icons.truck}/>
    :missing | :bolts_missing => <Icon name={icons.search_x}/>
    :blocked => <Icon name={icons.inbox}/>
    :ready => <Icon name={icons.wrench}/>
    :short_of_bolts => <Icon name={icons.bolt}/>
    :awaits_inspection => <Icon name={icons.eye}/>
    :done => <Icon name={icons.check}/>
  }
}

pub view StatusBadge(car: Worksheet, piece: ShownPiece) {
  <span class="badge {words.tone(piece.status)}">{words.status(piece.status, car.stage)}</span>
}

pub view InspectionBadge(piece: ShownPiece) {
  if piece.inspection is :passed {
    <span class="badge success"><Icon name={icons.check}/>"Passed"</span>
  } else if piece.inspection is :awaited and piece.status is not :awaits_inspection {
    <span class="badge warning">
      <Icon name={icons.eye}/>
      if piece.remark is none { "Master to see" } else { "Sent back" }
    </span>
  }
}

pub view MissingBadge(missing: Missing) {
  if words.missing(missing) is some(text) { <span class="badge danger">{text}</span> }
}

pub view HoldingUp(car: Worksheet, piece: ShownPiece) {
  live held_up = over(car, piece)

  if @held_up.is_empty() { "Nothing goes over it" } else { "Holding up {words.names(@held_up)}" }
}

pub view ShortOfBolts(piece: ShownPiece) {
  <span class="danger">
    "{piece.bolts_in_tray} of {words.bolts(piece.details.bolts)} "
    if piece.missing.bolts == 0 { "not in" } else { "left over" }
  </span>
}
