import calls { Seen }
import test_tabs { BrowserTab, css, role }
import server/saved_state
import server/scenarios { kill, start }
import ./account { joined, sign_in_by_form, signed_in }
import ./car { CarDetails, Owner }
import ./helpers { Worker, answer, booked_in, head_job, practicing }
import ./main { play }
import ./practice
import ./roles { Role }
import ./teardown { Finding }
import ./trays

// Each heading, with the names of its trays.
fn listing(worker: Worker) -> List<Text> {
  worker.client.send(Server.storeroom.shelves()).map(shelf => {
    "{shelf.place}: {shelf.trays.map(stored => stored.tray.name).join(" ")}"
  })
}

fn due(worker: Worker) -> Text {
  all = worker.client.send(Server.storeroom.shelves()).flat_map(shelf => shelf.trays)
  all.filter(stored => stored.is_due).map(stored => stored.tray.name).join(" ")
}

test "the store groups trays by place, with no place last" with scenarios, test_tabs {
  play(() => {
    (kofi, _) = practicing()
    kofi.set_place("E", "Store, top shelf")
    kofi.set_place("F", "store,  TOP shelf")
    kofi.set_place("C", "Bench 2")
    tab = kofi.client.open_tab("/")
    tab.click(role(:link, "Store"))
    expect tab.texts(css(".shelf h2, .shelf .tray")) == [
      "Bench 2", "Tray C",
      "Store, top shelf", "Tray E", "Tray F",
      "No place", "Tray A", "Tray B", "Tray D", "Tray G",
    ]
  })
}

test "places are in alphabetical order, whatever their case or accents, and cars share them"
    with scenarios {
  play(() => {
    (kofi, _) = practicing()
    for (tray, place) in [
      ("A", "Yard"), ("B", "étagère"), ("C", " van"), ("D", "bench"), ("G", "Ez"),
    ] {
      kofi.set_place(tray, place)
    }

    head_job(kofi.client).set_place("E", "YARD\u{200b}")
    expect listing(kofi) == ["bench: D", "étagère: B", "Ez: G", " van: C", "Yard: A E", ": E F F"]
  })
}

test "a tray is listed while it has a piece that isn't on with all its bolts" with scenarios {
  play(() => {
    kofi = head_job(joined("kofi"))
    expect listing(kofi) == [": E F"]
    kofi.finish_teardown()
    kofi.refit("Head gasket", 0)
    kofi.refit("Cylinder head", 9)
    kofi.check("F", [0])
    expect listing(kofi) == [": F"]
    kofi.beside(signed_in("master")).settle("Cylinder head", 1)
    kofi.refit("Cylinder head", 10)
    expect listing(kofi).is_empty()
  })
}

test "a tray is due from exactly seven days after its last check, or after its car came in" {
  var db = State {}, tx = saved_state.fake_tx("master", Moment.epoch(), Role.master.rank())
  car_id = practice.add_engine(edit db, edit tx)
  var later = saved_state.fake_tx("kofi", Moment.epoch() + 24h * 6)
  seen =
    Seen.of(shown_trays.of_car(db, car_id, db.cars.get(car_id) else panic("it was added"))[5].ref)
  _ = trays.check(edit db, edit later, seen, [Finding { number: 14, bolts: 10, is_there: true }])
  for (age, count) in [(24h * 7 - 1ms, 0), (24h * 7, 6), (24h * 13 - 1ms, 6), (24h * 13, 7)] {
    listed = shelves(backend.fake_user("kofi"), db, Moment.epoch() + age)[0].trays
    expect listed.count(stored => stored.is_due) == count
  }
}

test "trays fall due, and leave the store while their job is closed" with scenarios {
  play(() => {
    (kofi, master) = practicing()
    scenarios.wait(24h * 6)
    expect due(kofi) == ""
    kofi.check("F", [9])
    scenarios.wait(24h)
    expect due(kofi) == "A B C D E G"
    scenarios.wait(24h * 6)
    expect due(kofi) == "A B C D E F G"

    last_check = kofi.tray("F").last_check
    master.abandon()
    expect listing(kofi).is_empty()
    expect kofi.check("F", [9]) fails e and e.message.contains("This job is closed")
    expect kofi.set_place("F", "Office") fails e and e.message.contains("This job is closed")
    expect master.settle("Cylinder head", 1) fails e and e.message.contains("This job is closed")

    kill()
    start([])
    master.reopen()
    expect kofi.piece("Cylinder head").missing.bolts == 1
    expect kofi.tray("F").last_check == last_check and last_check?.checker == "kofi"
  })
}

test "the list can be narrowed to due trays, and a check starts from it" with scenarios, test_tabs {
  play(() => {
    kofi = head_job(joined("kofi"))
    scenarios.wait(24h * 7 - 10m)
    tab = kofi.client.open_tab("/store")
    tab.click("Only trays that are due")
    expect tab.is_visible("No tray is due")
    test_tabs.wait(12m)
    expect tab.texts(css(".shelf .tray, .shelf .badge")) == ["Tray E", "Due", "Tray F", "Due"]

    tab.click("Check tray F of GR 4521-09")
    answer(tab, "Cylinder head", "11", is_there: false)
    tab.click("Save the check")
    expect tab.is_visible("The check is saved. Take the 1 extra bolt to the master.")
    tab.click("Done")
    expect tab.texts(css(".shelf .tray")) == ["Tray E"]
    tab.click("Only trays that are due")
    expect tab.texts(css(".shelf .plate, .shelf p")) == [
      "GR 4521-09", "1 piece, no bolts",
      "GR 4521-09", "10 bolts", "Cylinder head: piece missing",
    ]

    checks = tab.texts(css(".shelf small"))
    expect checks[0] == "Never checked" and checks[1].starts_with("Checked by kofi, Mar 8, 2027")
  })
}

test "an empty store says so" with scenarios, test_tabs {
  play(() => {
    tab = joined("kofi").open_tab("/store")
    expect tab.is_visible("No trays to check")
    tab.type(box, " \u{200b}")
    expect tab.texts(css(".empty h2")) == ["No trays to check"]
  })
}

// ## Searching

const box = "Search the store"
const all_nine = "C 1 E A B D F G 2"
const efua = Owner { name: "Efua Mensah", phone: "024 412 3456" }

// Returns Kofi at the practice engine, and the master at an Almera that came in after it.
fn two_cars() -> (Worker, Worker) {
  (kofi, office) = practicing()
  kofi.set_place("C", "Bench 2")
  kofi.set_place("E", "Store, top shelf")
  details = CarDetails { plate: "GR 4521-09", vehicle: "Nissan Almera", job: "Oil leak" }
  almera = booked_in(office.client, details)
  almera.record("Water pump", "1", 4, [])
  almera.record("Sump", "2", 14, [])
  almera.set_place("1", "Bench 2")
  almera.note_owner(efua)
  (kofi, almera)
}

fn trays_shown(tab: BrowserTab) -> Text {
  tab.texts(css(".shelf .tray")).map(tag => tag.replace("Tray ", "")).join(" ")
}

fn search(tab: BrowserTab, typed: Str) -> Text {
  tab.type(box, typed)
  trays_shown(tab)
}

test "a search finds a piece's trays under their headings, and changes no record"
    with scenarios, test_tabs {
  play(() => {
    (kofi, master) = two_cars()
    before = [kofi.sheet(), master.sheet()]
    tab = kofi.client.open_tab("/store")
    rows = tab.texts(css(".stored-tray"))
    tab.type(box, "water  PUMP")
    expect tab.texts(css(".shelf h2, .shelf .tray"))
      == ["Bench 2", "Tray 1", "Store, top shelf", "Tray E"]
    expect tab.texts(css(".stored-tray")) == rows[1..3]
    expect search(tab, "timing") == "C"
    expect search(tab, "") == all_nine

    // A worksheet has the size of its car's history.
    expect [kofi.sheet(), master.sheet()] == before
  })
}

test "a search looks for its whole text in a plate, a vehicle or a place"
    with scenarios, test_tabs {
  play(() => {
    (kofi, _) = two_cars()
    tab = kofi.client.open_tab("/store")
    for typed in ["gr4521", "21 09", "almera"] { expect search(tab, typed) == "1 2" }
    expect search(tab, "corolla") == "C E A B D F G"
    expect search(tab, "top shelf") == "E" and not tab.is_visible("No tray matches")
    expect search(tab, "corolla pump") == "" and tab.is_visible("No tray matches")
    tab.click("Clear the search")
    expect trays_shown(tab) == all_nine and tab.value(box) == "" and tab.is_focused(box)
  })
}

test "punctuation alone matches no plate, and a blank search lists every tray"
    with scenarios, test_tabs {
  play(() => {
    (kofi, _) = two_cars()
    tab = kofi.client.open_tab("/store")
    expect search(tab, "-") == ""
    expect search(tab, ",") == "E"
    for typed in ["   ", "\u{a0}\u{200b}"] { expect search(tab, typed) == all_nine }
  })
}

test "a search leaves out the job, notes, trays' names, checkers and \"No place\""
    with scenarios, test_tabs {
  play(() => {
    (kofi, _) = two_cars()
    kofi.correct("Battery", it => { it.tray = "Crate" })
    kofi.check("F", [9])
    tab = kofi.client.open_tab("/store")
    for typed in ["oil leak", "spacers", "crate", "kofi", "missing", "no place"] {
      expect search(tab, typed) == ""
    }
  })
}

test "a piece is found until it's on with all its bolts" with scenarios, test_tabs {
  play(() => {
    (kofi, _) = two_cars()
    kofi.refit("Water pump", 2)
    expect search(kofi.client.open_tab("/store"), "pump") == "1 E"
    kofi.refit("Water pump", 3)
    expect search(kofi.client.open_tab("/store"), "pump") == "1"
  })
}

test "a search stays through a check, and follows other people's changes"
    with scenarios, test_tabs {
  play(() => {
    (kofi, _) = two_cars()
    tab = kofi.client.open_tab("/store")
    expect search(tab, "head") == "E F"
    tab.click("Check tray F of PRACTICE")
    tab.click("Cancel")
    expect tab.value(box) == "head" and trays_shown(tab) == "E F"

    tab.click("Check tray F of PRACTICE")
    answer(tab, "Cylinder head", "10", is_there: false)
    tab.click("Save the check")
    expect tab.value(box) == "head" and trays_shown(tab) == "E F"
    expect tab.texts(css(".shelf .missing-line")) == ["Cylinder head: piece missing"]

    expect search(tab, "pump") == "1 E"
    kofi.beside(joined("ama")).refit("Water pump", 3)
    expect test_tabs.becomes_true(5s, () => trays_shown(tab) == "1")
  })
}

test "with only due trays shown, a tray has to be both due and found" with scenarios, test_tabs {
  play(() => {
    (kofi, _) = two_cars()
    scenarios.wait(24h * 8)
    kofi.check("E", [3, 0])
    tab = kofi.client.open_tab("/store")
    expect search(tab, "pump") == "1 E"
    tab.click("Only trays that are due")
    expect trays_shown(tab) == "1"
    expect search(tab, "gasket") == "" and tab.texts(css(".empty h2")) == ["No tray matches"]
    tab.click("Clear the search")
    expect trays_shown(tab) == "C 1 A B D F G 2"
  })
}

test "the master finds an open job's trays by its owner's name or number"
    with scenarios, test_tabs {
  play(() => {
    (_, master) = two_cars()
    tab = master.client.open_tab("/store")
    for typed in ["mensah", "0244123456", "412-34"] { expect search(tab, typed) == "1 2" }
    for typed in ["-", "efuamensah", "mensah 024"] { expect search(tab, typed) == "" }

    expect search(tab, "mensah") == "1 2"
    master.note_owner(Owner { ..efua, name: "Efua Owusu" })
    expect test_tabs.becomes_true(5s, () => trays_shown(tab) == "")
    expect search(tab, "owusu") == "1 2"

    master.abandon()
    expect test_tabs.becomes_true(5s, () => trays_shown(tab) == "")
    expect search(tab, "almera") == ""
  })
}

test "an apprentice's search finds no owner, and his page is sent none" with scenarios, test_tabs {
  play(() => {
    (kofi, _) = two_cars()
    tab = kofi.client.open_tab("/store")
    for typed in ["mensah", "0244123456", "412-34"] { expect search(tab, typed) == "" }
    received = tab.received_text()
    expect received.contains("Almera")
    expect not received.contains(efua.name) and not received.contains(efua.phone)
  })
}

test "what the master searches for isn't left in the address or on the device"
    with scenarios, test_tabs {
  play(() => {
    (_, master) = two_cars()
    tab = master.client.open_tab("/store")
    expect search(tab, "mensah") == "1 2"
    test_tabs.wait(1m)
    tab.hide()
    expect tab.address() == "/store"
    for area in test_tabs.TabStorageArea.all {
      expect tab.stored_keys(area).all(key => tab.stored(area, key)?.contains("mensah") != true)
    }

    tab.show()
    tab.reload()
    expect tab.value(box) == "" and trays_shown(tab) == all_nine
  })
}

test "Back returns to a search, but not for the next person to sign in" with scenarios, test_tabs {
  play(() => {
    (_, master) = two_cars()
    tab = master.client.open_tab("/store")
    expect search(tab, "mensah") == "1 2"
    tab.click("Your account")
    tab.back()
    expect tab.value(box) == "mensah" and trays_shown(tab) == "1 2"

    tab.click("Your account")
    tab.click("Sign out")
    sign_in_by_form(tab, "kofi", "a-password")
    for _ in 0..3 {
      if tab.address() != "/store" { tab.back() }
    }

    expect tab.value(box) == "" and trays_shown(tab) == all_nine
  })
}

test "names are searched as trays' names are compared, and a heading keeps its spelling"
    with scenarios, test_tabs {
  play(() => {
    (kofi, master) = two_cars()
    kofi.set_place("G", "Étagère  3")
    master.set_place("2", "ÉTAGÈRE 3")
    master.record("Kɔkɔɔ\u{200b} hose", "2", 0, [])
    tab = kofi.client.open_tab("/store")
    expect search(tab, " e\u{301}tagère\u{a0}3 ") == "G 2"
    for typed in ["etagere", "étagère3", "pump water", "sump kɔkɔɔ"] {
      expect search(tab, typed) == ""
    }

    expect search(tab, "KƆKƆƆ H") == "2"
    expect tab.texts(css(".shelf h2")) == ["Étagère 3"]
  })
}
