// A drawing of what covers what. The car goes back together from the bottom up.
import extra/zoomable { Zoomable }
import ../../src/car { Stage }
import ../../src/progress { Status }
import ../../src/worksheet { ShownPiece, Worksheet }
import ./map_layout { Link, Node, Placed, box_height, box_width }
import ./piece_parts
import ./words

const margin = 24

// The buttons that zoom lie over the bottom of the drawing.
const bottom_margin = 88

// A small drawing would otherwise be enlarged to fill the page.
const least_width = 360

pub view MapTab(car: Worksheet) {
  live nodes = car.pieces
    .sorted_by(piece => piece.turn)
    .map(piece => Node { number: piece.number, covered_by: piece.details.covered_by })
  live drawing = map_layout.draw(@nodes)
  live width = max(least_width, @drawing.right - @drawing.left + 2 * margin)
  live left = (@drawing.left + @drawing.right - @width) / 2

  if car.pieces.is_empty() {
    <div class="empty">
      <h3>"Nothing to draw yet"</h3>
      <p>"The map grows as pieces are recorded."</p>
    </div>
  } else {
    <p class="muted">"Each piece is above those that it covers, so work from the bottom up."</p>
    <div class="row">
      for status in Status.all.filter(it => car.pieces.any(piece => piece.status == it))
          key status {
        <span class="key {status.name}">{words.status(status, car.stage)}</span>
      }
    </div>
    <Zoomable label="What covers what" class="map" style.max-width="{@width}px">
      <svg viewBox="{@left} {-margin} {@width} {margin + @drawing.height + bottom_margin}">
        for i, link in @drawing.links key i { <path d={path_of(link)}/> }
        for box in @drawing.boxes {
          piece = car.pieces.first_where(it => it.number == box.number) else continue
          <PieceBox piece={piece} stage={car.stage} at={box}/>
        }
      </svg>
    </Zoomable>
  }
}

fn path_of(link: Link) -> Text {
  Link { from_x, to_x, top, bottom, runs_on } = link
  middle = (top + bottom) / 2
  run = if runs_on { box_height } else { 0 }
  "M {from_x} {top} C {from_x} {middle} {to_x} {middle} {to_x} {bottom} v {run}"
}

view PieceBox(piece: ShownPiece, stage: Stage, at: Placed) {
  <g
    class="box {piece.status.name}"
    role="button"
    tabindex="0"
    aria-label="{piece.details.name}: {words.status(piece.status, stage)}"
    on.click={piece_parts.open(piece.ref)}
    on.keydown.enter={piece_parts.open(piece.ref)}
  >
    <rect x={at.x - box_width / 2} y={at.y} width={box_width} height={box_height} rx="6"/>
    <text x={at.x} y={at.y + 20} class="name">{shortened(piece.details.name)}</text>
    <text x={at.x} y={at.y + 36} class="detail">{detail(piece)}</text>
  </g>
}

fn shortened(name: Str) -> Text {
  if name.char_count() <= 19 { name } else { "{name.first_bytes(18)}…" }
}

fn detail(piece: ShownPiece) -> Text {
  if piece.status is :short_of_bolts { return "{words.bolts(piece.bolts_in_tray)} left over" }
  if piece.missing.piece { return "Missing" }
  if words.missing(piece.missing) is some(text) { return text }
  if piece.inspection is :awaited { return "Master to see" }
  if piece.status is :done { "Back on" } else { "Tray {piece.details.tray}" }
}
