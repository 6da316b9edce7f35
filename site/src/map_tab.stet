// A drawing of what covers what. The car goes back together from the bottom up.
import ../../src/car { Stage }
import ../../src/progress { Status }
import ../../src/worksheet { ShownPiece, Worksheet }
import ./map_label
import ./map_layout { Link, Node, Placed, box_width }
import ./map_window { MapWindow }
import ./piece_parts
import ./words

const margin = 24

// The buttons that zoom lie over the bottom of the drawing.
const bottom_margin = 88

const name_size = 13
const detail_size = 12
const line_height = 17
const padding = 6

pub view MapTab(car: Worksheet) {
  if car.pieces.is_empty() {
    <div class="empty">
      <h3>"Nothing to draw yet"</h3>
      <p>"The map grows as pieces are recorded."</p>
    </div>
  } else {
    <p class="muted">"Each piece is above those that it covers, so work from the bottom up."</p>
    <div class="row">
      for status in Status.all.filter(it => car.pieces.any(piece => piece.status == it))
          key status {
        <span class="key {status.name}">{words.status(status, car.stage)}</span>
      }
    </div>
    <Diagram car={car}/>
  }
}

view Diagram(car: Worksheet) {
  live in_order = car.pieces.sorted_by(piece => piece.turn)
  live labels = Map.of(car.pieces, piece => (piece.number, Label(piece)))
  live drawing = map_layout.draw(@in_order.map(piece => Node {
    number: piece.number,
    covered_by: piece.details.covered_by,
    height: @labels[piece.number].height() + 2 * padding,
  }))

  live next_piece = @in_order.first_where(piece => piece.status is not :done) else @in_order[0]
  live next = @drawing.boxes.first_where(box => box.number == @next_piece.number)
    else panic("each piece has a box")
  live left = @drawing.left - margin
  live width = @drawing.right + margin - @left
  live height = margin + @drawing.height + bottom_margin

  <MapWindow width={@width} height={@height} start={(@next.x - @left, margin + @next.y)}>
    <svg viewBox="{@left} {-margin} {@width} {@height}">
      for i, link in @drawing.links key i { <path d={path_of(link)}/> }
      for box in @drawing.boxes {
        piece = car.pieces.first_where(it => it.number == box.number) else continue
        <PieceBox piece={piece} stage={car.stage} label={@labels[box.number]} at={box}/>
      }
    </svg>
  </MapWindow>
}

fn path_of(link: Link) -> Text {
  Link { from_x, to_x, top, bottom, run } = link
  middle = (top + bottom) / 2
  "M {from_x} {top} C {from_x} {middle} {to_x} {middle} {to_x} {bottom} v {run}"
}

// The lines of text in a piece's box.
data Label { name: List<Text>, detail: List<Text> }

fn Label.new(piece: ShownPiece) -> Label {
  room = box_width - 2 * padding
  Label {
    name: map_label.lines(piece.details.name, room, name_size),
    detail: map_label.lines(detail(piece), room, detail_size),
  }
}

fn Label.height(self) -> Int { (@name.size + @detail.size) * line_height }

view PieceBox(piece: ShownPiece, stage: Stage, label: Label, at: Placed) {
  live top = at.y + (at.height - label.height()) / 2
  live detail_top = @top + label.name.size * line_height

  <g
    class="box {piece.status.name}"
    role="button"
    tabindex="0"
    aria-label="{piece.details.name}: {words.status(piece.status, stage)}"
    on.click={piece_parts.open(piece.ref)}
    on.keydown.enter={piece_parts.open(piece.ref)}
  >
    <rect x={at.x - box_width / 2} y={at.y} width={box_width} height={at.height} rx="6"/>
    <text class="name" font-size={name_size}><Lines lines={label.name} x={at.x} top={@top}/></text>
    <text class="detail" font-size={detail_size}>
      <Lines lines={label.detail} x={at.x} top={@detail_top}/>
    </text>
  </g>
}

view Lines(lines: List<Text>, x: Int, top: Int) {
  for i, line in lines key i {
    <tspan x={x} y={top + i * line_height + name_size}>{line}</tspan>
  }
}

fn detail(piece: ShownPiece) -> Text {
  if piece.status is :short_of_bolts { return "{words.bolts(piece.bolts_in_tray)} left over" }
  if piece.missing.piece { return "Missing" }
  if words.missing(piece.missing) is some(text) { return text }
  if piece.inspection is :awaited { return "Master to see" }
  if piece.status is :done { "Back on" } else { "Tray {piece.details.tray}" }
}
