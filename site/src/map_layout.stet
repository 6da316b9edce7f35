// Lays pieces out in rows, each above all that it covers, with lines that go round the boxes.

pub const box_width = 148
const gap = 14
const row_gap = 32

// Give these in the order for putting back. `height` is what a piece's text needs.
pub data Node { number: Int, covered_by: List<Int>, height: Int }

// `x` is the box's middle, and `y` is its top. A row's boxes are all as tall as its tallest.
pub data Placed { key number: Int, x: Int, y: Int, height: Int }

// A line from one row to the next. If it doesn't end at a box, it has a `run` through that row.
pub data Link { from_x: Int, to_x: Int, top: Int, bottom: Int, run: Int }

pub data Drawing {
  boxes: List<Placed> = [],
  links: List<Link> = [],
  left: Int = 0,
  right: Int = 0,
  height: Int = 0,
}

// A line on its way down to a piece.
data Strand { x: Int, target: Int }

// A place in a row, for a piece's box or for a line that's passing through on its way to one.
data Slot { target: Int, is_box: Bool, from: List<Int>, x: Int = 0 }

pub fn draw(nodes: [Node]) -> Drawing {
  var drawing = Drawing {}, strands = List<Strand>()
  heights = Map.of(nodes, node => (node.number, node.height))
  for row, numbers in rows(nodes) {
    y = if row == 0 { 0 } else { drawing.height + row_gap }
    height = numbers.map(number => heights[number]).max() else 0
    slots = spread(slots_for(numbers, strands))
    strands.clear()
    for slot in slots {
      drawing.add(slot, y, height)
      targets: List<Int> = if slot.is_box { covered(nodes, slot.target) } else { [slot.target] }
      for target in targets { strands.push(Strand { x: slot.x, target }) }
    }
  }

  drawing
}

fn covered(nodes: [Node], cover: Int) -> List<Int> {
  nodes.filter(node => node.covered_by.has(cover)).map(node => node.number)
}

// Each piece goes just above the highest one that it covers, or else just below what covers it.
fn rows(nodes: [Node]) -> List<List<Int>> {
  var row_of = Map<Int, Int>()
  for node in nodes.reversed() {
    row_of[node.number] = node.covered_by.map(cover => row_of[cover] + 1).max() else 0
  }

  for node in nodes {
    highest = covered(nodes, node.number).map(under => row_of[under]).min() else continue
    row_of[node.number] = highest - 1
  }

  count = (row_of.values().max() else -1) + 1
  List.filled_by(count, row => row_of.keys().filter(number => row_of[number] == row))
}

fn slots_for(numbers: [Int], strands: [Strand]) -> List<Slot> {
  var slots = numbers.map(target => Slot { target, is_box: true, from: [] })
  for strand in strands {
    // Lines to the same piece join as soon as they can.
    match slots.find_where(slot => slot.target == strand.target) {
      some(at) => slots[at].from.push(strand.x)
      none => slots.push(Slot { target: strand.target, is_box: false, from: [strand.x] })
    }
  }

  slots
}

fn Slot.half_width(self) -> Int {
  if @is_box { box_width / 2 } else { 2 }
}

// It's none for a piece that nothing covers.
fn Slot.best_x(self) -> Int? {
  if @from.is_empty() { none } else { @from.sum() / @from.size }
}

// Puts each slot as near as it can to the middle of the lines that come to it.
fn spread(take slots: List<Slot>) -> List<Slot> {
  slots.sort_by(slot => slot.best_x() else Int.max_value())
  var free_from: Int? = none
  for edit slot in slots {
    least = free_from.map(edge => edge + slot.half_width())
    slot.x = [least, slot.best_x()].filter_map(x => x).max() else 0
    free_from = slot.x + slot.half_width() + gap
  }

  pushed = slots.filter_map(slot => slot.x - try slot.best_x())
  shift = if pushed.is_empty() { 0 } else { pushed.sum() / pushed.size }
  slots.map(slot => Slot { ..slot, x: slot.x - shift })
}

fn Drawing.add(edit self, slot: Slot, y: Int, height: Int) {
  if slot.is_box {
    @boxes.push(Placed { number: slot.target, x: slot.x, y, height })
  }

  run = if slot.is_box { 0 } else { height }
  for from_x in slot.from {
    @links.push(Link { from_x, to_x: slot.x, top: y - row_gap, bottom: y, run })
  }

  @left = min(@left, slot.x - slot.half_width())
  @right = max(@right, slot.x + slot.half_width())
  @height = y + height
}
