import test_tabs { BrowserTab, css }
import server/scenarios
import ./account { joined, signed_in }
import ./helpers { Worker, booked_in, head_job, race, rebuilding, refusal_at, stripping }
import ./main { play }

fn record_by_form(tab: BrowserTab, name: Str, bolts: Str) {
  tab.type("Piece", name)
  tab.type("Bolts", bolts)
  tab.click("Record piece")
}

test "an apprentice records pieces, and the form stays on the same tray" with scenarios, test_tabs {
  play(() => {
    tab = booked_in(joined("kofi")).open_tab()
    expect tab.is_visible("Nothing has come off yet")
    tab.type("Tray", " a")
    record_by_form(tab, "Rocker cover", "6")
    tab.type("What had to come off first?", "rock")
    tab.click(test_tabs.role(:option, "1. Rocker cover"))
    record_by_form(tab, "Camshaft", "10")
    record_by_form(tab, "Dipstick", "0")

    expect tab.texts(css(".piece-row strong")) == ["Dipstick", "Camshaft", "Rocker cover"]
    expect tab.texts(css(".piece-row small"))
      == ["No bolts", "10 bolts · was under Rocker cover", "6 bolts"]
    expect tab.texts(css(".piece-row .tray")) == ["Tray A", "Tray A", "Tray A"]
  })
}

test "a piece isn't recorded without a cover whose name was typed" with scenarios, test_tabs {
  play(() => {
    kofi = stripping(joined("kofi"))
    tab = kofi.open_tab()
    tab.type("What had to come off first?", "Head gasket")
    record_by_form(tab, "Piston", "2")
    expect tab.texts(css(".figures dd")) == ["5", "31"]
    expect tab.is_visible("“Head gasket” isn't chosen yet. Choose it from the list, or clear it.")
  })
}

test "two apprentices record at once, and each keeps their own tray" with scenarios, test_tabs {
  play(() => {
    kofi = stripping(joined("kofi"))
    tab = kofi.open_tab()
    tab.type("Tray", "K")
    record_by_form(tab, "Sump", "14")
    kofi.beside(joined("ama")).record("Radiator", "R", 4, [])
    expect scenarios.becomes_true(15s, () => tab.is_visible("Radiator"))
    record_by_form(tab, "Oil pump", "3")
    expect kofi.piece("Oil pump").details.tray == "K" and kofi.piece("Oil pump").number == 8
  })
}

test "a wrong count is explained, and what was typed stays" with scenarios, test_tabs {
  play(() => {
    tab = booked_in(joined("kofi")).open_tab()
    tab.type("Tray", "A")
    record_by_form(tab, "Sump", each("100", "-1"))
    expect tab.is_visible("Enter a number of bolts from 0 to 99.") and tab.value("Piece") == "Sump"
  })
}

test "a piece is recorded once, whatever the network does" with scenarios, test_tabs {
  play(() => {
    kofi = booked_in(joined("kofi"))
    tab = kofi.open_tab()
    tab.type("Tray", "A")
    tab.set_network(each(:lost_request(1), :lost_reply(1), :repeat(5s)))
    record_by_form(tab, "Sump", "14")
    test_tabs.wait(45s)
    expect kofi.sheet().pieces.size == 1 and tab.value("Piece") == ""
  })
}

expect tray_of("Top  shelf") == tray_of("Top shelf")

test "names that look the same are one tray" {
  (edge, gap) = (each("", " ", "\u{200e}", "\u{200b} "), each(" ", "  ", "\u{a0}", " \u{ad} "))
  expect tray_of("{edge}{each("é", "É", "e\u{301}")}{gap}1{edge}") == "É 1"
}

fn tray_of(typed: TrayName) -> Text {
  tidied(PieceDetails { name: "Clip", tray: typed, bolts: 0 }).tray
}

// ## Corrections

test "an apprentice corrects one piece and deletes another" with scenarios, test_tabs {
  play(() => {
    kofi = stripping(joined("kofi"))
    tab = kofi.open_tab()
    tab.click("Battery")
    tab.click("Edit")
    tab.type("Its bolts", "3")
    tab.type("Its tray", "b")
    tab.type("Covered by", "man")
    tab.click(test_tabs.role(:option, "3. Manifold"))
    tab.click("Save")
    expect kofi.piece("Battery").details
      == PieceDetails { name: "Battery", tray: "B", bolts: 3, covered_by: [3] }
    tab.click("Close")

    tab.click("Cylinder head")
    expect not tab.is_visible("Delete")
    tab.click("Close")
    tab.click("Head gasket")
    tab.click("Delete")
    tab.click("Delete it")
    expect tab.texts(css(".figures dd")) == ["4", "32"]
  })
}

test "a correction doesn't overwrite someone else's" with scenarios {
  play(() => {
    kofi = stripping(joined("kofi"))
    was = kofi.piece("Battery").details
    kofi.correct("Battery", it => { it.bolts = 4 })
    late = Server.pieces.correct(kofi.car_id, 1, Edit.of(was, PieceDetails { ..was, tray: "C" }))
    expect joined("ama").send(late) fails e and e.code == "changed_elsewhere"
  })
}

test "only the master can make a leftover bolt go by changing the count" with scenarios {
  play(() => {
    kofi = rebuilding(joined("kofi"))
    master = kofi.beside(signed_in("master"))
    kofi.refit("Battery", 1)
    expect kofi.correct("Battery", it => { it.bolts = 1 }) fails e and e.kind is :forbidden
    expect kofi.delete("Head gasket") fails e and e.kind is :forbidden
    expect kofi.correct("Head gasket", it => it.covered_by.clear()) fails e and e.kind is :forbidden
    kofi.correct("Battery", it => { it.tray = "C" })

    expect master.correct("Battery", it => { it.bolts = 0 }) fails e
      and e.message.contains("1 bolt in")
    master.correct("Battery", it => { it.bolts = 1 })
    expect kofi.piece("Battery").status is :done
    expect master.delete("Battery") fails e and e.message.contains("back on the car")
    expect master.delete("Manifold") fails e and e.message.contains("Correct those first")
  })
}

fn recount(worker: Worker, name: Str, bolts: Int) {
  worker.correct(name, it => { it.bolts = bolts })
}

test "during the teardown, only the master lowers the count of a marked or covering piece"
    with scenarios, test_tabs {
  play(() => {
    kofi = head_job(joined("kofi"))
    master = kofi.beside(signed_in("master"))
    tab = kofi.open_tab()
    tab.click("Cylinder head")
    tab.click("Edit")
    tab.type("Its bolts", "9")
    tab.click("Save")
    expect kofi.piece("Cylinder head").details.bolts == 10
    expect tab.is_visible("Only the master can lower the count of a marked or covering piece.")

    tab.type("Its bolts", "11")
    tab.click("Save")
    expect kofi.piece("Cylinder head").details.bolts == 11
    expect recount(kofi, "Cylinder head", 10) fails e and e.kind is :forbidden
    recount(master, "Cylinder head", 10)

    kofi.record("Sump", "S", 14, [])
    recount(kofi, "Sump", 13)
    master.mark("Sump")
    expect recount(kofi, "Sump", 12) fails e and e.kind is :forbidden
    expect kofi.sheet().pieces.map(piece => Int(piece.details.bolts)) == [10, 0, 13]
  })
}

test "an apprentice can't correct his way round an inspection" with scenarios {
  play(() => {
    kofi = stripping(joined("kofi"))
    kofi.beside(signed_in("master")).mark("Head gasket")
    expect kofi.delete("Head gasket") fails e and e.kind is :forbidden
    expect kofi.correct("Head gasket", it => { it.name = "Clip" }) fails e and e.kind is :forbidden
    for name in ["Head gasket", "Cylinder head"] {
      expect kofi.correct(name, it => it.covered_by.clear()) fails e and e.kind is :forbidden
    }
  })
}

test "an apprentice can't swap two names to record covering a marked piece" with scenarios {
  play(() => {
    kofi = rebuilding(joined("kofi"))
    kofi.beside(signed_in("master")).mark("Head gasket")
    kofi.refit("Head gasket", 0)
    expect kofi.correct("Cylinder head", it => { it.name = "Battery" }) fails e
      and e.kind is :forbidden
    expect kofi.refit("Cylinder head", 10) fails e and e.message.contains("The master has to pass")
  })
}

test "a forgotten piece can be put in its place, but not in a loop" with scenarios {
  play(() => {
    kofi = rebuilding(joined("kofi"))
    kofi.record("Heat shield", "2", 3, [])
    kofi.correct("Manifold", it => it.covered_by.push(6))
    expect kofi.piece("Heat shield").status is :blocked
    for cover in [5, 6] {
      expect kofi.correct("Heat shield", it => it.covered_by.push(cover)) fails e
        and e.message.contains("can't be under one that it covers")
    }
  })
}

// ## One name for each piece

fn name_is_taken(name: Str, tray: Str) -> Text {
  "This job already has “{name}”, recorded in tray {tray}. "
    + "Number pieces that are alike, as in “Injector 1” and “Injector 2”."
}

test "nobody can record a second head, to refit over an uninspected gasket"
    with scenarios, test_tabs {
  play(() => {
    kofi = head_job(joined("kofi"))
    master = kofi.beside(signed_in("master"))
    master.mark("Head gasket")
    kofi.finish_teardown()
    kofi.refit("Head gasket", 0)
    size = history_size(kofi)

    tab = kofi.open_tab()
    tab.click(test_tabs.role(:tab, "Take off"))
    tab.type("Tray", "G")
    tab.type("Note", "Warped")
    record_by_form(tab, "cylinder  HEAD", "10")
    expect kofi.sheet().pieces.size == 2
    expect refusal_at(tab, "Piece") == name_is_taken("Cylinder head", "F")
    expect tab.value("Piece") == "cylinder  HEAD" and tab.value("Tray") == "G"
    expect tab.value("Bolts") == "10" and tab.value("Note") == "Warped"

    expect master.record("cylinder  HEAD", "G", 10, []) fails e and e.message.contains("tray F")
    expect kofi.sheet().pieces.size == 2 and history_size(kofi) == size
    expect head_job(kofi.client, "AS 77-21").piece("Cylinder head").number == 1
  })
}

test "a piece can't take another's name, but can respell its own or reuse a deleted one's"
    with scenarios, test_tabs {
  play(() => {
    kofi = head_job(joined("kofi"))
    kofi.record("Injector 1", "A", 1, [])
    kofi.record("Injector 2", "B", 1, [])
    tab = kofi.open_tab()
    tab.click("Injector 2")
    tab.click("Edit")
    tab.type("Name", "injector 1")
    tab.click("Save")
    expect kofi.sheet().pieces[3].details.name == "Injector 2"
    expect refusal_at(tab, "Name") == name_is_taken("Injector 1", "A")
    expect tab.value("Name") == "injector 1"

    tab.type("Name", "INJECTOR 2")
    tab.click("Save")
    tab.click("Close")
    kofi.delete("Injector 1")
    record_by_form(tab, "Injector 1", "1")
    expect tab.texts(css(".piece-row strong"))
      == ["Injector 1", "INJECTOR 2", "Head gasket", "Cylinder head"]
  })
}

test "if two apprentices give a name to two pieces at once, only one of them succeeds"
    with scenarios {
  play(() => {
    (kofi, ama) = (head_job(joined("kofi")), joined("ama"))
    gasket = kofi.piece("Head gasket").details
    seal = PieceDetails { ..gasket, name: "Seal" }
    recording = Server.pieces.record(kofi.car_id, seal)
    renaming = Server.pieces.correct(kofi.car_id, 2, Edit.of(gasket, seal))
    race((kofi.client, recording), (ama, renaming), statuses => {
      expect statuses.sorted() == [200, 400]
      seals = kofi.sheet().pieces.filter(piece => piece.details.name == "Seal")
      expect seals.size == 1 and seals[0].number == if statuses[0] == 200 { 3 } else { 2 }
    })
  })
}

// ## Choosing covers

table PieceForm | picker: Str                   | button: Str {
  recording     | "What had to come off first?" | "Record piece"
  correcting    | "Covered by"                  | "Save"
}

// Opens a form for a piston that's under nothing yet.
fn open_piston_form(kofi: Worker, which: PieceForm) -> BrowserTab {
  if which is :correcting { kofi.record("Piston", "A", 2, []) }
  tab = kofi.open_tab()
  if which is :correcting {
    tab.click("Piston")
    tab.click("Edit")
  } else {
    tab.type("Piece", "Piston")
    tab.type("Bolts", "2")
  }

  tab
}

fn history_size(worker: Worker) -> Int { worker.seen_car().value.history_size }

test "a form saves every cover that it shows, or saves nothing" with scenarios, test_tabs {
  set_time_limit(5m)
  play(() => {
    (kofi, which) = (stripping(joined("kofi")), each(PieceForm.all))
    tab = open_piston_form(kofi, which)
    size = history_size(kofi)
    tab.type(which.picker, "bat")
    tab.press("enter")
    for typed in ["Head gasket", "gask", "Sump"] {
      tab.type(which.picker, typed)
      tab.click(which.button)
      expect history_size(kofi) == size
      expect tab.is_visible("“{typed}” isn't chosen yet. Choose it from the list, or clear it.")
    }

    is_chosen = each(false, true)
    tab.type(which.picker, if is_chosen { "gask" } else { "" })
    if is_chosen { tab.press("enter") }
    tab.press("tab")
    tab.click(which.button)
    expect kofi.piece("Piston").details.covered_by == if is_chosen { [1, 5] } else { [1] }
  })
}
