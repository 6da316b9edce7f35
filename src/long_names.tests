// Wherever pieces are listed, each name, count, badge and tray tag shows whole. These need
// Chromium.
import test_tabs { BoundingBox, BrowserTab, css, role }
import server/scenarios
import ./account { signed_in }
import ./cars { corolla }
import ./helpers { Worker }
import ./main { play }

// In pixels, less a printer's usual margins.
const a4_width = 718

fn is_inside(part: BoundingBox, whole: BoundingBox) -> Bool {
  part.x >= whole.x - 1.0
    and part.y >= whole.y - 1.0
    and part.x + part.width <= whole.x + whole.width + 1.0
    and part.y + part.height <= whole.y + whole.height + 1.0
}

// Each of `parts` holds all of its text, lies within one of `frames`, and has nothing drawn over
// it.
fn expect_whole(tab: BrowserTab, frames: Str, parts: Str) {
  selector: Text = ":is({frames}) :is({parts})"
  for holder in ["html", frames, selector] { expect not tab.overflows_horizontally(css(holder)) }
  (outer, inner) = (tab.bounding_boxes(css(frames)), tab.bounding_boxes(css(selector)))
  for i, part in inner {
    expect outer.any(frame => is_inside(part, frame))
    expect not inner[..i].any(other => other.overlaps(part))
  }
}

fn expect_whole_rows(tab: BrowserTab) {
  expect_whole(tab, ".piece-row", ".mark, .stretched, .badge, small, .tray, .verb")
}

fn expect_whole_cards(tab: BrowserTab) {
  expect_whole(tab, ".tray-card", "h2, .contents, .plate, .place, ul > li > *, .missing-line")
}

fn pump_and_brackets() -> Worker {
  office = signed_in("master")
  master = Worker { client: office, car_id: office.send(Server.cars.book_in(corolla())) }
  master.record("Power steering pump with its bracket and hoses", "B", 14, [])
  master.record("Rocker cover with breather pipe and filler cap", "B", 12, [])
  master.record("Exhaust manifold heat shield bracket, left", "A", 2, [])
  master.record("Exhaust manifold heat shield bracket, right", "A", 3, [])
  master.record("W".repeat(60), "A", 99, [])
  master
}

test "a long name leaves its bolt count on the tray's card and its label"
    with scenarios, test_tabs {
  play(() => {
    tab = pump_and_brackets().open_tab()
    tab.click(role(:tab, "Trays"))
    for width in [360, 390, a4_width] {
      tab.resize(width, 800)
      tab.set_printing(width == a4_width)
      expect tab.texts(css(".tray-card li > span"))
        == ["2 bolts", "3 bolts", "99 bolts", "14 bolts", "12 bolts"]
      expect_whole_cards(tab)
    }
  })
}

test "a phone shows which bracket is which, with its badges and its tray"
    with scenarios, test_tabs {
  play(() => {
    master = pump_and_brackets()
    master.record("Power steering pump bracket", "Blue bucket", 4, [])
    master.mark("Power steering pump bracket")
    master.check("BLUE BUCKET", [2])
    master.finish_teardown()
    tab = master.open_tab()
    tab.resize(360, 800)
    for step in [role(:tab, "Take off"), role(:tab, "Put back"), css(`nav [href="/round"]`)] {
      tab.click(step)
      for text in ["Power steering pump bracket", "Master to see", "2 bolts missing"] {
        expect tab.has_text(css(".piece-row"), text)
      }

      expect tab.has_text(css(".piece-row"), "Tray BLUE BUCKET")
      expect_whole_rows(tab)
    }
  })
}
