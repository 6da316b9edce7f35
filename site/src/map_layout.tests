// Bit j of a mask says whether piece j covers that one.
fn nodes_from(masks: [u8], heights: [u8]) -> List<Node> {
  var nodes = List<Node>()
  for number, mask in masks {
    earlier = List.filled_by(number, j => j)
    covered_by = earlier.filter(j => ((mask >> j) & 1) == 1)
    nodes.push(Node { number, covered_by, height: Int(heights[number]) + 1 })
  }

  nodes.reversed()
}

// The pieces that the lines from this point lead down to.
fn reached(drawing: Drawing, x: Int, y: Int) -> List<Int> {
  leaving = drawing.links.filter(link => link.from_x == x and link.top == y)
  leaving.flat_map(link => {
    if link.run > 0 { return reached(drawing, link.to_x, link.bottom + link.run) }
    drawing.boxes.filter(box => box.x == link.to_x and box.y == link.bottom).map(box => box.number)
  })
}

test "each piece has a box to itself, and lines to just what it covers" (
  masks: [u8; 8],
  heights: [u8; 8],
) {
  nodes = nodes_from(masks, heights)
  drawing = draw(nodes)
  expect drawing.boxes.map(box => box.number).sorted() == [0, 1, 2, 3, 4, 5, 6, 7]
  for box in drawing.boxes {
    under = nodes.filter(node => node.covered_by.has(box.number)).map(node => node.number)
    expect reached(drawing, box.x, box.y + box.height).sorted() == under.sorted()
    expect heights[box.number] < box.height and box.y + box.height <= drawing.height
    expect drawing.boxes.all(it => it.y <= box.y or it.y > box.y + box.height)
    expect drawing.boxes.all(it => it.y > box.y or not under.has(it.number))
    expect drawing.boxes.count(it => it.y == box.y and (it.x - box.x).abs() < box_width) == 1
    expect drawing.left <= box.x - box_width / 2 and box.x + box_width / 2 <= drawing.right
  }
}

expect draw([]).boxes.is_empty()
