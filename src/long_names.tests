// Wherever pieces are listed, each name, count, badge and tray tag shows whole. These need
// Chromium.
import calls { Edit }
import test_tabs { BoundingBox, BrowserTab, css, role }
import server/scenarios
import ./account { signed_in }
import ./car { CarDetails }
import ./helpers { Worker, booked_in, is_inside }
import ./main { play }
import ./people

// In pixels, less a printer's usual margins.
const a4_width = 718

// Each of `parts` holds all of its text, lies within one of `frames`, and has nothing drawn over
// it.
fn expect_whole(tab: BrowserTab, frames: Str, parts: Str) {
  selector: Text = ":is({frames}) :is({parts})"
  for holder in ["html", frames, selector] { expect not tab.overflows_horizontally(css(holder)) }
  (outer, inner) = (tab.bounding_boxes(css(frames)), tab.bounding_boxes(css(selector)))
  for i, part in inner {
    expect outer.any(frame => is_inside(part, frame))
    expect not inner[..i].any(other => other.overlaps(part))
  }
}

fn expect_whole_rows(tab: BrowserTab) {
  expect_whole(tab, ".piece-row", ".mark, .stretched, .badge, small, .tray, .verb")
}

fn expect_whole_cards(tab: BrowserTab) {
  expect_whole(tab, ".tray-card", "h2, .contents, .plate, .place, li:not(.card) > *, .missing-line")
}

fn pump_and_brackets() -> Worker {
  master = booked_in(signed_in("master"))
  master.record("Power steering pump with its bracket and hoses", "B", 14, [])
  master.record("Rocker cover with breather pipe and filler cap", "B", 12, [])
  master.record("Exhaust manifold heat shield bracket, left", "A", 2, [])
  master.record("Exhaust manifold heat shield bracket, right", "A", 3, [])
  master.record("W".repeat(60), "A", 99, [])
  master
}

test "a long name leaves its bolt count on the tray's card and its label"
    with scenarios, test_tabs {
  play(() => {
    tab = pump_and_brackets().open_tab()
    tab.click(role(:tab, "Trays"))
    for width in [360, 390, a4_width] {
      tab.resize(width, 800)
      tab.set_printing(width == a4_width)
      expect tab.texts(css(".tray-card li > span"))
        == ["2 bolts", "3 bolts", "99 bolts", "14 bolts", "12 bolts"]
      expect_whole_cards(tab)
    }
  })
}

test "a phone shows which bracket is which, with its badges and its tray"
    with scenarios, test_tabs {
  play(() => {
    master = pump_and_brackets()
    master.record("Power steering pump bracket", "Blue bucket", 4, [])
    master.mark("Power steering pump bracket")
    master.check("BLUE BUCKET", [2])
    master.finish_teardown()
    tab = master.open_tab()
    tab.resize(360, 800)
    for step in [role(:tab, "Take off"), role(:tab, "Put back"), css(`nav [href="/round"]`)] {
      tab.click(step)
      for text in ["Power steering pump bracket", "Master to see", "2 bolts missing"] {
        expect tab.has_text(css(".piece-row"), text)
      }

      expect tab.has_text(css(".piece-row"), "Tray BLUE BUCKET")
      expect_whole_rows(tab)
    }
  })
}

// As long as is allowed, in the widest letter, with no space to break at.
fn longest(size: Int, number: Int = 0) -> Text { "{"W".repeat(size - 1)}{number}" }

// A car whose every name is as long as it can be, with a piece in each group of Put back.
fn crowded_car() -> Worker {
  office = signed_in("master")
  master_id = copy office.send(Server.people.list())[0].id
  _ = office.send(Server.people.rename(master_id, Edit.of("Master", longest(100))))
  details = CarDetails { plate: longest(20), vehicle: longest(60), job: longest(120) }
  master = booked_in(office, details)
  (tray, name) = (longest(12), List.filled_by(9, number => longest(60, number)))
  master.record(name[1], tray, 99, [])
  for number in 2..=8 { master.record(name[number], tray, 99, [1]) }
  master.set_place(tray, longest(40))
  for number in [1, 2, 3, 4, 5] { master.mark(name[number]) }
  master.check(tray, [0, 99, 99, 99, 88, 99, 88, 99], absent: name[1])
  master.finish_teardown()
  for number in [2, 3] { master.refit(name[number], 99) }
  master.pass(name[2])
  master.refit(name[4], 11)
  master.refit(name[5], 88)
  master.set_awaits_part(name[6], true)
  master
}

// Each place where pieces are listed.
type Listing =
  | take_off
  | put_back
  | round
  | trays
  | labels
  | store
  | check
  | piece
  | covers
  | history

fn expect_whole_listing(tab: BrowserTab, car_id: Str, listing: Listing) {
  match listing {
    :take_off | :put_back => {
      tab.visit("/cars/{car_id}?tab={listing.name}")
      expect_whole_rows(tab)
      if listing is :put_back { expect_whole(tab, ".fetch-list li", "b, .place, small") }
    }
    :round => {
      tab.visit("/round")
      expect_whole_rows(tab)
      expect_whole(tab, ".stop", "h2 > *, .coming")
    }
    :trays | :labels => {
      tab.visit("/cars/{car_id}?tab=trays")
      tab.set_printing(listing is :labels)
      expect_whole_cards(tab)
      tab.set_printing(false)
    }
    :store => {
      tab.visit("/store")
      expect_whole(tab, ".stored-tray", ".plate, .tray, .contents, .missing-line, small, button")
    }
    :check => {
      tab.visit("/cars/{car_id}?tab=trays")
      tab.click("Check tray {longest(12)}")
      expect not tab.overflows_horizontally(css("dialog"))
      expect_whole(tab, ".questions", "h3, input")
    }
    :piece => {
      for number in [1, 7] {
        tab.visit("/cars/{car_id}?piece={number}")
        expect_whole(tab, "dialog > .stack", "h2, button, .tray, .place, .badge, .facts p > span")
      }
    }
    :covers => {
      tab.visit("/cars/{car_id}?piece=8")
      tab.click("Edit")
      expect_whole(tab, "dialog", ".chip")
      tab.type("Covered by", "W3")
      expect_whole(tab, "dialog [role=listbox]", "[role=option]")
    }
    :history => {
      tab.visit("/cars/{car_id}?tab=history")
      expect_whole(tab, ".history", "p, small")
    }
  }
}

test "every list shows the longest names whole, at any width" with scenarios, test_tabs {
  set_time_limit(5m)
  play(() => {
    master = crowded_car()
    tab = master.open_tab()
    listing = each(Listing.all)
    for width in [360, 480, 640, a4_width, 800, 1280] {
      tab.resize(width, 800)
      expect_whole_listing(tab, master.car_id, listing)
    }
  })
}
