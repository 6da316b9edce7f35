import test_tabs { BrowserTab, css }
import server/saved_state
import server/scenarios { TestClient, anonymous, kill, start }
import ./account { joined }
import ./helpers { booked_in, corolla, refusal_at, stripping }
import ./keystrokes { Keystrokes }
import ./main { play }

test "a car is booked in once, even if the call is sent again after a restart" with scenarios {
  play(() => {
    kofi = joined("kofi")
    same_call = kofi.with_header("idempotency-key", "k1")
    id = same_call.send(Server.cars.book_in(corolla()))
    kill()
    start([])
    expect same_call.send(Server.cars.book_in(corolla())) == id
    expect kofi.send(Server.cars.in_yard()).size == 1
    expect anonymous().send(Server.cars.in_yard()) fails e and e.kind is :signed_out
  })
}

test "an apprentice books a car in, but not twice" with scenarios, test_tabs {
  play(() => {
    tab = joined("kofi").open_tab("/")
    expect tab.is_visible("No cars in the yard")
    for plate in ["GR 4521-09", each("gr452109", "GR\u{a0}4521\u{2011}09")] {
      tab.visit("/")
      tab.click("Book in a car")
      tab.type("Number plate", plate)
      tab.type("Make and model", "Toyota Corolla")
      tab.type("Job", "Head gasket")
      tab.click("Book in")
    }

    expect tab.is_visible("GR 4521-09 already has an open job in the yard.")
    tab.click("Cancel")
    expect tab.texts(css(".car-card .plate")) == ["GR 4521-09"]
  })
}

test "a mistyped plate is corrected, but not to another car's" with scenarios, test_tabs {
  play(() => {
    kofi = joined("kofi")
    _ = booked_in(kofi, corolla("AS 77-21"))
    tab = booked_in(kofi).open_tab()
    tab.click("More")
    tab.click("Change the plate, model or job")
    tab.type("Number plate", "as 77 21")
    tab.click("Save")
    expect tab.is_visible("AS 77-21 already has an open job in the yard.")
    tab.type("Number plate", "GR 4521-19")
    tab.click("Save")
    expect tab.texts(css("h1 .plate")) == ["GR 4521-19"]
  })
}

test "only a plate's letters and digits count, and it needs one" with scenarios, test_tabs {
  play(() => {
    kofi = joined("kofi")
    _ = booked_in(kofi, corolla("GR 4521-09"))
    tab = kofi.open_tab("/")
    tab.click("Book in a car")
    tab.type("Make and model", "Toyota Corolla")
    tab.type("Job", "Head gasket")
    expect_plates_refused(tab, "GR.4521/09", "Book in")
    tab.type("Number plate", "GR 4521-19")
    tab.click("Book in")

    tab.click("More")
    tab.click("Change the plate, model or job")
    expect_plates_refused(tab, "gr_4521,09", "Save")
    expect kofi.send(Server.cars.in_yard()).map(car => Text(car.details.plate))
      == ["GR 4521-09", "GR 4521-19"]
  })
}

fn expect_plates_refused(tab: BrowserTab, taken: Str, button: Str) {
  tab.type("Number plate", taken)
  tab.click(button)
  expect tab.is_visible("GR 4521-09 already has an open job in the yard.")
  for plate in ["-", "./"] {
    tab.type("Number plate", plate)
    tab.click(button)
    expect refusal_at(tab, "Number plate") == "A number plate needs a letter or a digit."
  }
}

test "a teardown can't be finished before anything has come off" with scenarios, test_tabs {
  play(() => {
    kofi = booked_in(joined("kofi"))
    expect not kofi.open_tab().is_visible("Finish the teardown")
    expect kofi.finish_teardown() fails e and e.message.contains("Record the")
  })
}

test "a teardown isn't finished with counts that its finisher never saw" with scenarios, test_tabs {
  play(() => {
    kofi = stripping(joined("kofi"))
    ama = kofi.beside(joined("ama"))
    tab = kofi.open_tab()
    tab.click("Finish the teardown")
    ama.correct("Battery", it => { it.bolts = 1 })
    tab.click("Yes, it's finished")
    expect kofi.client.send(Server.cars.in_yard())[0].stage is :teardown

    tab.click("Finish the teardown")
    tab.click("Yes, it's finished")
    expect tab.texts(css(".figures dd")) == ["0 of 5", "0 of 30", "0"]
  })
}

// ## Spelling a plate

// Whether a plate is accepted, for a new job or an old one, while the other plate has an open job.
fn is_accepted(plate: Str, beside: Str, is_new: Bool) -> Bool {
  var db = State {}, tx = saved_state.fake_tx("kofi", Moment.epoch())
  db.cars.insert("other", Car { details: corolla(beside), booked_at: Moment.epoch() })
  db.cars.insert("old", Car { details: corolla("OLD"), booked_at: Moment.epoch() })
  if is_new {
    not (book_in(backend.fake_user("kofi"), edit db, edit tx, corolla(plate)) fails _)
  } else {
    not (update(edit db, edit tx, "old", Edit.of(corolla("OLD"), corolla(plate))) fails _)
  }
}

test "a plate is accepted just if it has letters or digits, and they aren't an open job's" (
  entered: Keystrokes,
  open: Keystrokes,
  is_new: Bool,
) {
  counted = entered.map(key => key.counts_as).join("")
  is_free = counted != "" and counted != open.map(key => key.counts_as).join("")
  plate = "{entered.map(key => key.typed).join("")}/"
  expect is_accepted(plate, "*{open.map(key => key.typed).join("")}", is_new) == is_free
}

test "of the ASCII characters, just the letters and digits tell two plates apart" {
  char = Char(u8(each(0..128)))
  is_counted = char is 'a'..='z' | 'A'..='Z' | '0'..='9'
  expect is_accepted("GR{char}4521", "GR4521", true) == is_counted
}
