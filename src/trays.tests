import tasks
import test_tabs { BrowserTab, css, role }
import server/scenarios { kill, start }
import ../share/missing { Missing }
import ./account { joined }
import ./helpers { Worker, answer, findings, head_job, practicing, race, refusal_at }
import ./main { play }
import ./reassembly

// ## Places

fn type_place(tab: BrowserTab, tray: Str, place: Str) {
  tab.click("Place of tray {tray}")
  tab.type("Where is it kept?", place)
  tab.click("Save")
}

test "a tray's place shows on its card, in the trays to fetch and with its pieces"
    with scenarios, test_tabs {
  play(() => {
    (kofi, _) = practicing()
    tab = kofi.open_tab()
    tab.click(role(:tab, "Trays"))
    type_place(tab, "E", "Store, top shelf")
    type_place(tab, "C", "Bench 2")
    type_place(tab, "A", "é".repeat(41))
    expect refusal_at(tab, "Where is it kept?") == "Say where, in up to 40 characters."
    tab.type("Where is it kept?", "é".repeat(40))
    tab.click("Save")
    expect tab.texts(css(".tray-card .place")) == ["é".repeat(40), "Bench 2", "Store, top shelf"]

    tab.click(role(:tab, "Put back"))
    expect tab.texts(css("#fetch b")) == ["Tray E"]
    expect tab.texts(css("#fetch .place")) == ["Store, top shelf"]
    tab.click("Alternator")
    expect tab.texts(css("dialog .place")) == ["Bench 2"]
    expect head_job(kofi.client).tray("E").place == ""
  })
}

test "each change of place is in the history, and a blank clears it" with scenarios {
  play(() => {
    (kofi, _) = practicing()
    for place in ["Office", "Office", "Bench 2", each("", " ", "\u{200b}"), ""] {
      kofi.set_place("G", place)
    }

    expect kofi.tray("G").place == ""
    expect kofi.history() == [
      "kofi cleared the place of tray G, which was “Bench 2”",
      "kofi moved tray G from “Office” to “Bench 2”",
      "kofi put tray G at “Office”",
      "Master added this engine to practice on",
    ]
  })
}

test "a late change of place doesn't undo another" with scenarios {
  play(() => {
    (kofi, master) = practicing()
    late = Server.trays.set_place(kofi.car_id, "G", Edit.of("", "Office"))
    master.set_place("G", "Bench 2")
    expect kofi.client.send(late) fails e and e.code == "changed_elsewhere"
  })
}

test "a tray forgets its place and its last check once no piece is recorded in it" with scenarios {
  play(() => {
    (kofi, _) = practicing()
    kofi.set_place("G", "Office")
    kofi.check("G", [2])
    kofi.correct("Battery", it => { it.tray = "A" })
    placing = Server.trays.set_place(kofi.car_id, "G", Edit.of("", "Office"))
    expect kofi.client.send(placing) fails e and e.kind is :not_found
    kofi.correct("Battery", it => { it.tray = "G" })
    expect kofi.tray("G").place == "" and kofi.tray("G").last_check is none

    other = head_job(kofi.client)
    other.set_place("E", "Office")
    other.delete("Head gasket")
    other.record("Head gasket", "E", 0, [1])
    expect other.tray("E").place == ""
  })
}

test "a tray keeps its place while any piece is recorded in it, even one that's on" with scenarios {
  play(() => {
    (kofi, _) = practicing()
    kofi.set_place("E", "Office")
    kofi.refit("Water pump", 3)
    kofi.correct("Head gasket", it => { it.tray = "A" })
    expect kofi.tray("E").place == "Office" and kofi.tray("A").place == ""
  })
}

// ## Checks

test "a later check adds to what's missing, and never lessens it or counts it twice"
    with scenarios {
  play(() => {
    (kofi, _) = practicing()
    for (found, missing) in [(9, 1), (9, 1), (8, 2), (10, 2)] {
      kofi.check("F", [found])
      head = kofi.piece("Cylinder head")
      expect head.missing == Missing { bolts: missing } and head.details.bolts == 10
    }

    expect kofi.sheet().loose_bolts.is_empty()
    expect kofi.history()[..4] == [
      "kofi checked tray F: Cylinder head (there, 10 of 10 bolts, 2 still missing)",
      "kofi checked tray F: Cylinder head (there, 8 of 10 bolts, 2 missing)",
      "kofi checked tray F: Cylinder head (there, 9 of 10 bolts, 1 still missing)",
      "kofi checked tray F: Cylinder head (there, 9 of 10 bolts, 1 missing)",
    ]
  })
}

test "a piece that turns up stays missing, and every check is in the history" with scenarios {
  play(() => {
    (kofi, _) = practicing()
    kofi.check("G", [2])
    kofi.check("G", [2], absent: "Battery")
    kofi.check("G", [2])
    expect kofi.piece("Battery").missing == Missing { piece: true }
    expect kofi.history()[..3] == [
      "kofi checked tray G: Battery (there, not yet settled, 2 of 2 bolts)",
      "kofi checked tray G: Battery (not there, 2 of 2 bolts)",
      "kofi checked tray G: Battery (there, 2 of 2 bolts)",
    ]
  })
}

test "a tray's extra bolts are one report, and make up for no shortfall" with scenarios {
  play(() => {
    (kofi, _) = practicing()
    expect kofi.send_check(kofi.tray("A"), [5, 1, 8]) == 3
    expect kofi.sheet().loose_bolts.map(it => (it.count, copy it.place, copy it.finder))
      == [(3, "In tray A", "kofi")]
    expect kofi.tray("A").pieces.map(piece => Int(piece.missing.bolts)) == [0, 1, 0]
    expect kofi.history()[0]
      == "kofi checked tray A: Air filter box (there, 5 of 3 bolts, 2 extra), "
        + "Fuel rail (there, 1 of 2 bolts, 1 missing), "
        + "Intake manifold (there, 8 of 7 bolts, 1 extra), and reported 3 loose bolts"
  })
}

test "a check whose report would break a limit is refused whole" with scenarios {
  play(() => {
    (kofi, _) = practicing()
    for _ in 0..49 { kofi.report_loose(1, "Floor") }

    before = kofi.sheet()
    expect kofi.check("A", [99, 1, 11]) fails e and e.message.contains("100 extra bolts")
    expect kofi.sheet() == before

    kofi.check("B", [99, 9])
    full = kofi.sheet()
    expect full.loose_bolts.size == 50 and full.loose_bolts[49].count == 99
    expect kofi.check("A", [5, 1, 8]) fails e and e.message.contains("earlier loose bolts first")
    expect kofi.sheet() == full and kofi.tray("A").last_check is none
    kofi.check("A", [3, 1, 7])
  })
}

test "a check answers just what's asked, once" with scenarios {
  play(() => {
    (kofi, _) = practicing()
    kofi.set_awaits_part("Head gasket", true)
    (pump, gasket) =
      (Finding { number: 12, bolts: 0, is_there: true }, Finding { number: 15, bolts: 0 })
    wrong: List<List<Finding>> = [
      [],
      [pump],
      [pump, pump],
      [pump, gasket, gasket],
      [pump, gasket, Finding { number: 14, bolts: 0, is_there: true }],
      [Finding { ..pump, is_there: none }, gasket],
      [pump, Finding { ..gasket, is_there: false }],
    ]

    (before, seen) = (kofi.sheet(), Seen.of(kofi.tray("E").ref))
    for answers in wrong {
      expect kofi.client.send(Server.trays.check(seen, answers)) fails e and e.kind is :invalid
    }

    expect kofi.sheet() == before
    expect kofi.client.send(Server.trays.check(seen, [gasket, pump])) == 0
  })
}

// What can happen while the form for checking tray E is open.
table Meanwhile         | is_check_refused: Bool {
  pump_refitted         | true
  pump_on_and_off       | true
  pump_moved            | true
  pump_recounted        | true
  pump_deleted          | true
  part_needed           | true
  piece_recorded        | true
  piece_in_and_out      | true
  tray_emptied_and_back | true
  bolt_found_missing    | true
  bolt_settled          | true
  tray_found_right      | false
  other_tray_checked    | false
  other_piece_changed   | false
  pump_noted_and_marked | false
  place_changed         | false
}

fn move_to(master: Worker, tray: Str, names: [Str]) {
  for name in names {
    master.correct(name, it => { it.tray = tray })
  }
}

fn make_change(master: Worker, change: Meanwhile) {
  match change {
    :pump_refitted => master.refit("Water pump", 3)
    :pump_on_and_off => {
      master.refit("Water pump", 3)
      master.take_off("Water pump")
    }
    :pump_moved => move_to(master, "A", ["Water pump"])
    :pump_recounted => master.correct("Water pump", it => { it.bolts = 4 })
    :pump_deleted => master.delete("Water pump")
    :part_needed => master.set_awaits_part("Head gasket", true)
    :piece_recorded => master.record("Thermostat", "E", 2, [])
    :piece_in_and_out => for tray in ["E", "G"] { move_to(master, tray, ["Battery"]) }
    :tray_emptied_and_back => for tray in ["A", "E"] {
      move_to(master, tray, ["Water pump", "Head gasket"])
    }
    :bolt_found_missing => master.check("E", [1, 0])
    :bolt_settled => master.settle("Water pump", 1)
    :tray_found_right => master.check("E", [3, 0])
    :other_tray_checked => master.check("F", [9])
    :other_piece_changed => move_to(master, "A", ["Battery"])
    :pump_noted_and_marked => {
      master.correct("Water pump", it => { it.note = "Weeps" })
      master.mark("Water pump")
    }
    :place_changed => master.set_place("E", "Office")
  }
}

test "a check is refused just if what should be in its tray changed after it was opened"
    with scenarios {
  play(() => {
    (kofi, master) = practicing()
    change = each(Meanwhile.all)
    if change is :bolt_settled { kofi.check("E", [2, 0]) }
    opened = kofi.tray("E")
    make_change(master, change)
    before = kofi.sheet()
    if change.is_check_refused {
      expect kofi.send_check(opened, [0, 0]) fails e and e.code == "changed_elsewhere"
      expect kofi.sheet() == before
    } else {
      expect kofi.send_check(opened, [0, 0]) == 0 and kofi.piece("Water pump").missing.bolts == 3
    }
  })
}

test "if one checks a tray just as another refits from it, only one of them succeeds"
    with scenarios {
  play(() => {
    (kofi, _) = practicing()
    (ama, tray) = (joined("ama"), kofi.tray("E"))
    checking = Server.trays.check(Seen.of(tray.ref), findings(tray, [0, 0]))
    refitting = Server.reassembly.refit(kofi.seen("Water pump"), 3)
    race((kofi.client, checking), (ama, refitting), statuses => {
      expect statuses.count(it => it == 200) == 1
      pump = kofi.piece("Water pump")
      expect (pump.bolts_in else 0) + pump.missing.bolts == 3
    })
  })
}

test "two people who count the same extra bolts at once make two reports" with scenarios {
  play(() => {
    (kofi, _) = practicing()
    (checkers, tray) = ([copy kofi, kofi.beside(joined("ama"))], kofi.tray("F"))
    simulate(only: [], () => {
      expect tasks.map_index(2, i => checkers[i].send_check(tray, [12])) == [2, 2]
      expect kofi.sheet().loose_bolts.map(it => "{it.finder} {it.count}").sorted()
        == ["ama 2", "kofi 2"]
    })
  })
}

// What a check of tray A leaves: missing bolts, reports, last checks and lines of history.
fn traces(worker: Worker) -> List<Int> {
  sheet = worker.sheet()
  [
    sheet.pieces.sum(piece => Int(piece.missing.bolts)),
    sheet.loose_bolts.size,
    sheet.trays.count(tray => tray.last_check is not none),
    sheet.ref.history_size - 1,
  ]
}

test "a check is saved whole and once, even if the server crashes or its disk fails"
    with scenarios {
  play(() => {
    (kofi, _) = practicing()
    (same_call, tray) = (kofi.client.with_header("idempotency-key", "tray-a"), kofi.tray("A"))
    checking = Server.trays.check(Seen.of(tray.ref), findings(tray, [5, 1, 8]))
    _ = simulate(() => same_call.post_call(checking))
    expect traces(kofi) == [0, 0, 0, 0] or traces(kofi) == [1, 1, 1, 1]
    expect same_call.send(checking) == 3
    kill()
    start([])
    expect traces(kofi) == [1, 1, 1, 1]
  })
}

// ## Checking through the page

fn open_check(worker: Worker, tray: Str) -> BrowserTab {
  tab = worker.open_tab()
  tab.click(role(:tab, "Trays"))
  tab.click("Check tray {tray}")
  tab
}

test "a check's answers start blank, and all are needed" with scenarios, test_tabs {
  play(() => {
    (kofi, _) = practicing()
    tab = open_check(kofi, "F")
    count = css("[inputmode=numeric]")
    expect tab.value(count) == "" and not tab.is_checked("Yes") and not tab.is_checked("No")
    (bolts, is_there) = each(("", some(true)), ("100", some(true)), ("-1", some(true)), ("9", none))
    answer(tab, "Cylinder head", bolts, is_there: is_there)
    tab.click("Save the check")
    expect tab.count(css(".field-error")) == 1 and kofi.history().size == 1

    answer(tab, "Cylinder head", "9")
    tab.click("Save the check")
    expect tab.count(css("dialog")) == 0
    expect tab.texts(css(".figures dd")) == ["0 of 15", "0 of 69", "0", "1"]
    tab.click("Check tray F")
    answer(tab, "Cylinder head", "8")
    tab.reload()
    tab.click("Check tray F")
    expect tab.value(count) == "" and not tab.is_checked("Yes")
  })
}

test "whoever finds extra bolts is told to take them to the master" with scenarios, test_tabs {
  play(() => {
    (kofi, _) = practicing()
    tab = open_check(kofi, "A")
    answer(tab, "Air filter box", "5")
    answer(tab, "Fuel rail", "1")
    answer(tab, "Intake manifold", "8")
    tab.click("Save the check")
    expect tab.is_visible("The check is saved. Take the 3 extra bolts to the master.")
    tab.click("Done")
    expect tab.texts(css(".missing-line")) == ["Fuel rail: 1 bolt missing"]
    expect tab.texts(css(".contents"))[0] == "3 pieces, 11 bolts"
    tab.click(role(:tab, "Put back"))
    expect tab.texts(css("#loose strong, #loose small"))
      == ["3 loose bolts", "In tray A · found by kofi"]
  })
}

test "a check doesn't ask whether a piece is there if it's on or needs a new part"
    with scenarios, test_tabs {
  play(() => {
    (kofi, _) = practicing()
    kofi.set_awaits_part("Head gasket", true)
    is_pump_on = each(false, true)
    if is_pump_on { kofi.refit("Water pump", 1) }
    tab = open_check(kofi, "E")
    expect tab.texts(css(".questions:has(fieldset) h3"))
      == if is_pump_on { [] } else { ["Water pump"] }
    answer(tab, "Water pump", "2", is_there: if is_pump_on { none } else { some(false) })
    answer(tab, "Head gasket", "0", is_there: none)
    tab.click("Save the check")
    expect kofi.piece("Water pump").missing
      == if is_pump_on { Missing {} } else { Missing { piece: true, bolts: 1 } }
    expect kofi.tray("E").last_check?.checker == "kofi"
  })
}

test "a form that's out of date is refused, though the page has caught up, until it's opened again"
    with scenarios, test_tabs {
  play(() => {
    (kofi, _) = practicing()
    (tab, ama) = (open_check(kofi, "E"), kofi.beside(joined("ama")))
    ama.refit("Water pump", 3)
    test_tabs.wait(15s)
    for piece in ["Water pump", "Head gasket"] { answer(tab, piece, "0") }
    for _ in 0..2 {
      tab.click("Save the check")
      expect tab.screen().contains("What should be in this tray has changed")
      expect kofi.sheet().tally.bolts_missing == 0 and kofi.tray("E").last_check is none
    }

    tab.click("Cancel")
    tab.click("Check tray E")
    expect tab.texts(css(".questions h3")) == ["Head gasket"]
    answer(tab, "Head gasket", "0")
    ama.check("F", [10])
    test_tabs.wait(15s)
    tab.click("Save the check")
    expect kofi.history()[0] == "kofi checked tray E: Head gasket (there, 0 of 0 bolts)"
  })
}
