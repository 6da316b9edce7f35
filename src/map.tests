// Any piece can be read and pressed on the map, even on a phone. These need Chromium.
import test_tabs { BoundingBox, BrowserTab, css, role }
import server/scenarios
import ./account { signed_in }
import ./helpers { Worker, booked_in, is_inside }
import ./main { play }

const map_window = ".map [role=group]"

fn box_of(name: Str) -> Text { `.box[aria-label^="` + name + `:"]` }

fn number_in(tab: BrowserTab, selector: Str, attribute: Str) -> F64 {
  tab.attribute(css(selector), attribute)?.to_float() else panic("it has no {attribute}")
}

// In the screen's pixels.
fn type_size(tab: BrowserTab, name: Str) -> F64 {
  rect: Text = "{box_of(name)} rect"
  scale = tab.bounding_box(css(rect)).width / number_in(tab, rect, "width")
  scale * number_in(tab, "{box_of(name)} .name", "font-size")
}

fn is_in_window(tab: BrowserTab, name: Str) -> Bool {
  is_inside(tab.bounding_box(css(box_of(name))), tab.bounding_box(css(map_window)))
}

fn middle(box: BoundingBox) -> (F64, F64) { (box.x + box.width / 2.0, box.y + box.height / 2.0) }

fn scroll_into_view(tab: BrowserTab, name: Str) {
  (from_x, from_y) = middle(tab.bounding_box(css(box_of(name))))
  (to_x, to_y) = middle(tab.bounding_box(css(map_window)))
  tab.scroll_by(css(map_window), from_x - to_x, from_y - to_y)
}

fn expect_to_read_and_press(tab: BrowserTab, name: Str) {
  expect tab.bounding_box(css(map_window)).height >= 300.0
  expect tab.texts(css("{box_of(name)} .name")) == [Text(name)]
  while type_size(tab, name) < 12.0 {
    expect tab.attribute("Zoom in", "aria-disabled") == "false"
    tab.click("Zoom in")
  }

  scroll_into_view(tab, name)
  rect = tab.bounding_box(css("{box_of(name)} rect"))
  expect is_in_window(tab, name) and not rect.overlaps(tab.bounding_box(css(".zoomable-buttons")))
  [title, detail] = tab.bounding_boxes(css("{box_of(name)} text"))[..] else panic("it has two")
  expect is_inside(title, rect) and is_inside(detail, rect) and not title.overlaps(detail)
  expect not tab.overflows_horizontally(css("html"))

  tab.click(css(box_of(name)))
  expect tab.is_visible(role(:dialog, name))
  tab.click("Close")
}

fn open_map(master: Worker, width: Int) -> BrowserTab {
  tab = master.open_tab()
  tab.resize(width, 800)
  tab.click(role(:tab, "Map"))
  tab
}

fn cap(number: Int) -> Text { "Connecting rod cap {number}" }

test "a phone's map shows the first and last pieces of a wide, a deep and the largest car"
    with scenarios, test_tabs {
  set_time_limit(5m)
  play(() => {
    (count, depth) = each([(30, 1), (120, 4), (400, 1), (400, 400)])
    master = booked_in(signed_in("master"))
    for number in 1..=count {
      master.record(cap(number), "A", 2, if (number - 1) % depth == 0 { [] } else { [number - 1] })
    }

    tab = open_map(master, 390)
    expect is_in_window(tab, cap(count)) and type_size(tab, cap(count)) >= 12.0
    for number in [1, 2, count] { expect_to_read_and_press(tab, cap(number)) }

    tab.click("Show all")
    expect is_in_window(tab, cap(1)) and is_in_window(tab, cap(count))
    expect_to_read_and_press(tab, cap(count / 2))
  })
}

// The widest of each kind of character, in names that are as long as is allowed.
fn awkward_names() -> List<Text> {
  ["W", "m", "@", "O", "b", "i", "8", "Œ", "ɛ", "車", "🔩"].map(char => char.repeat(60))
    + ["Exhaust manifold heat shield bracket, left, with its hoses", "W".repeat(12), "A"]
}

test "every piece can be read and pressed, whatever its name, the car's shape and the screen"
    with scenarios, test_tabs {
  set_time_limit(5m)
  play(() => {
    (master, names, per_row) = (booked_in(signed_in("master")), awkward_names(), each(1, 3, 14))
    for i, name in names {
      covers = [i + 1 - per_row, i - 2 * per_row].filter(number => number >= 1)
      master.record(name, "W".repeat(12), 99, covers)
    }

    tab = open_map(master, each(360, 1280))
    for name in names { expect_to_read_and_press(tab, name) }
  })
}

test "a finger moves the map, and it lasts until its last piece is deleted"
    with scenarios, test_tabs {
  play(() => {
    master = booked_in(signed_in("master"))
    for number in 1..=3 { master.record(cap(number), "A", 2, []) }
    tab = open_map(master, 360)
    expect not is_in_window(tab, cap(1))
    tab.finger_down(css(map_window), 20.0, 20.0)
    tab.finger_move(css(map_window), 300.0, 20.0)
    tab.finger_up()
    expect is_in_window(tab, cap(1))
    for number in 1..=3 { master.delete(cap(number)) }
    expect test_tabs.becomes_true(20s, () => tab.is_visible("Nothing to draw yet"))
  })
}
