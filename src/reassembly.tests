import test_tabs { css, role }
import server/scenarios { anonymous, becomes_true, kill, start }
import ./account { joined, signed_in }
import ./helpers { pump_and_sump, race, rebuilding, stripping }
import ./main { play }

test "a piece goes back only after all that it covered, with all their bolts" with scenarios {
  play(() => {
    kofi = rebuilding(joined("kofi"))
    expect kofi.refit("Cylinder head", 10) fails e
      and e.message == "Head gasket has to go back on before Cylinder head."
    kofi.refit("Head gasket", 0)
    kofi.refit("Cylinder head", 9)
    expect kofi.refit("Manifold", 13) fails e
      and e.message == "Cylinder head needs 1 more bolt before Manifold covers it."
    expect kofi.refit("Cylinder head", 11) fails e and e.message.contains("only had 10 bolts")
    expect kofi.refit("Cylinder head", 8) fails e and e.message.contains("already has 9 bolts in")
    kofi.refit("Cylinder head", 10)
    kofi.refit("Manifold", 13)
  })
}

test "nothing is refitted until the teardown is finished" with scenarios {
  play(() => {
    expect stripping(joined("kofi")).refit("Battery", 2) fails e and e.message.contains("Finish")
  })
}

test "nothing comes off from under a piece that's back on" with scenarios {
  play(() => {
    kofi = rebuilding(joined("kofi"))
    kofi.refit("Head gasket", 0)
    kofi.refit("Cylinder head", 0)
    refusal = "Cylinder head is back on, and covers this piece. Take that off first."
    expect kofi.take_off("Head gasket") fails e and e.message == refusal
    expect kofi.record("Piston", "3", 2, [4]) fails e and e.message == refusal
    kofi.take_off("Cylinder head")
    expect kofi.take_off("Cylinder head") fails e and e.message.contains("already in its tray")
    kofi.take_off("Head gasket")
  })
}

test "a late call can't undo what someone has done since" with scenarios {
  play(() => {
    kofi = rebuilding(joined("kofi"))
    late = Server.reassembly.refit(kofi.seen("Battery"), 2)
    kofi.refit("Battery", 2)
    kofi.take_off("Battery")
    expect joined("ama").send(late) fails e and e.code == "changed_elsewhere"
    expect anonymous().send(late) fails e and e.kind is :signed_out
  })
}

test "if one covers a piece just as another takes it off, only one of them succeeds"
    with scenarios {
  play(() => {
    (kofi, ama) = (joined("kofi"), joined("ama"))
    work = rebuilding(kofi)
    work.refit("Head gasket", 0)
    covering = Server.reassembly.refit(work.seen("Cylinder head"), 10)
    lifting = Server.reassembly.take_off(work.seen("Head gasket"))
    race((kofi, covering), (ama, lifting), statuses => {
      expect statuses.count(it => it == 200) == 1
      expect (work.piece("Cylinder head").bolts_in is none)
        == (work.piece("Head gasket").bolts_in is none)
    })
  })
}

test "a refit is saved once, even if the server crashes or its disk fails" with scenarios {
  play(() => {
    kofi = rebuilding(joined("kofi"))
    same_call = kofi.client.with_header("idempotency-key", "battery")
    refitting = Server.reassembly.refit(kofi.seen("Battery"), 1)
    _ = simulate(() => same_call.post_call(refitting))
    same_call.send(refitting)
    kill()
    start([])
    expect kofi.piece("Battery").bolts_in == 1 and kofi.piece("Battery").ref.revision == 2
  })
}

// ## Through the page

test "the page says what can go back, from which trays, and in what order"
    with scenarios, test_tabs {
  play(() => {
    tab = stripping(joined("kofi")).open_tab()
    expect tab.texts(css(".figures dd")) == ["5", "31"]
    tab.click("Finish the teardown")
    tab.click("Yes, it's finished")
    expect tab.texts(css("#ready strong")) == ["Head gasket", "Battery"]
    expect tab.texts(css("#fetch b")) == ["Tray 10", "Tray SHELF"]
    expect tab.texts(css("#later strong")) == ["Cylinder head", "Manifold", "Rocker cover"]
    expect tab.texts(css("#later small"))
      == ["After Head gasket", "After Cylinder head", "After Cylinder head"]

    tab.click("Head gasket")
    tab.click(role(:button, "Refit"))
    tab.click("Cylinder head")
    tab.click("Bolt 7")
    tab.click("Refit with 3 bolts left over")
    expect tab.texts(css(".figures dd")) == ["2 of 5", "7 of 31", "3"]
    expect tab.texts(css("#short small")) == ["3 of 10 bolts not in"]
    expect tab.texts(css("#ready strong")) == ["Battery"]
    expect tab.texts(css("#fetch small")) == ["for 3 bolts", "for 1 piece, 2 bolts"]

    tab.click("Cylinder head")
    expect tab.is_disabled("Bolt 7")
    tab.click("All 10 are in")
    tab.click("Save with every bolt in")
    expect tab.texts(css(".figures dd")) == ["2 of 5", "10 of 31", "0"]
    expect tab.texts(css("#ready strong")) == ["Manifold", "Rocker cover", "Battery"]
    expect tab.texts(css("#fetch b")) == ["Tray 2", "Tray SHELF"]
    expect tab.texts(css("#fetch small")) == ["for 2 pieces, 19 bolts", "for 1 piece, 2 bolts"]
    expect tab.texts(css("#done strong")) == ["Head gasket", "Cylinder head"]
  })
}

test "tapping the last bolt that's counted takes it out again" with scenarios, test_tabs {
  play(() => {
    tab = pump_and_sump(joined("kofi")).open_tab()
    tab.click("Pump")
    for (bolt, count) in [(4, 4), (4, 3), (1, 1), (1, 0)] {
      tab.click("Bolt {bolt}")
      expect tab.texts(css("output")) == ["{count} of 6 in"]
    }

    expect tab.is_visible("Refit with 6 bolts left over")
  })
}

test "a piece that covers two waits only for the one that isn't done" with scenarios, test_tabs {
  play(() => {
    kofi = rebuilding(joined("kofi"))
    for name in ["Rocker cover", "Manifold"] { kofi.correct(name, it => it.covered_by.push(1)) }
    kofi.refit("Head gasket", 0)
    kofi.refit("Cylinder head", 10)
    kofi.refit("Manifold", 13)
    tab = kofi.open_tab()
    expect tab.texts(css("#later small")) == ["After Rocker cover"]

    tab.click("Manifold")
    expect tab.texts(css(".facts dt")) == ["Bolts", "Goes on after", "Covered by"]
    expect tab.texts(css(".facts dd:first-of-type")) == ["13 of 13 in"]
    expect tab.texts(css(".facts p span")) == ["Cylinder head", "Back on", "Battery", "In its tray"]
  })
}

test "only the topmost piece can be taken off again" with scenarios, test_tabs {
  play(() => {
    kofi = rebuilding(joined("kofi"))
    kofi.refit("Head gasket", 0)
    kofi.refit("Cylinder head", 10)
    tab = kofi.open_tab()
    tab.click("Head gasket")
    expect not tab.is_visible("Take off again")
    tab.back()
    tab.click("Cylinder head")
    tab.click("Take off again")
    tab.click("Take it off")
    tab.click("Close")
    expect tab.texts(css(".figures dd")) == ["1 of 5", "0 of 31", "0"]
  })
}

test "a piece that comes off again has its bolts counted afresh" with scenarios, test_tabs {
  play(() => {
    kofi = rebuilding(joined("kofi"))
    kofi.refit("Battery", 1)
    tab = kofi.open_tab()
    tab.click("Battery")
    tab.click("All 2 are in")
    tab.click("Take off again")
    tab.click("Take it off")
    expect tab.is_visible("Refit with 2 bolts left over")
  })
}

// What can happen to a piece that has 2 of its 10 bolts in, once someone has tapped up to the 8th.
table Meanwhile | counter: Str {
  noted         | "8 of 10 in"
  taken_off     | "0 of 10 in"
  bolt_added    | "3 of 10 in"
  count_lowered | "2 of 6 in"
  count_raised  | "2 of 12 in"
}

test "a count on the screen lasts just while the piece's bolts are as they were"
    with scenarios, test_tabs {
  play(() => {
    master = rebuilding(signed_in("master"))
    master.refit("Head gasket", 0)
    master.refit("Cylinder head", 2)
    tab = master.open_tab()
    tab.click("Cylinder head")
    tab.click("Bolt 8")
    change = each(Meanwhile.all)
    match change {
      :noted => master.correct("Cylinder head", it => { it.note = "Skimmed" })
      :taken_off => master.take_off("Cylinder head")
      :bolt_added => master.refit("Cylinder head", 3)
      :count_lowered => master.correct("Cylinder head", it => { it.bolts = 6 })
      :count_raised => master.correct("Cylinder head", it => { it.bolts = 12 })
    }

    test_tabs.wait(15s)
    expect tab.texts(css("output")) == [change.counter]
  })
}

test "a refit from a screen that's behind is refused, with the reason" with scenarios, test_tabs {
  play(() => {
    kofi = rebuilding(joined("kofi"))
    kofi.refit("Head gasket", 0)
    tab = kofi.beside(joined("ama")).open_tab()
    tab.click("Cylinder head")
    tab.click("All 10 are in")
    tab.set_network(:late_request(2s))
    tab.click("Refit with every bolt in")
    kofi.take_off("Head gasket")
    expect becomes_true(
      10s,
      () => tab.is_visible("Head gasket has to go back on before Cylinder head."),
    )
    expect kofi.piece("Cylinder head").status is :blocked
  })
}

test "a piece waits for its new part, even for weeks and through a restart"
    with scenarios, test_tabs {
  play(() => {
    kofi = rebuilding(joined("kofi"))
    tab = kofi.open_tab()
    tab.click("Head gasket")
    tab.click("Needs a new part")
    tab.close()
    scenarios.wait(24h * 21)
    kill()
    start([])

    back = kofi.beside(signed_in("kofi"))
    expect back.refit("Head gasket", 0) fails e and e.message.contains("hasn't arrived")
    later = back.open_tab()
    expect later.texts(css("#on-order small")) == ["Holding up Cylinder head"]
    expect later.texts(css("#fetch b")) == ["Tray SHELF"]
    later.click("Head gasket")
    later.click("The part is here")
    later.click(role(:button, "Refit"))
    expect later.texts(css("#ready strong")) == ["Cylinder head", "Battery"]
    expect back.set_awaits_part("Head gasket", true) fails e
      and e.message.contains("Take it off first")
  })
}

test "each tray lists what should be in it now" with scenarios, test_tabs {
  play(() => {
    kofi = rebuilding(joined("kofi"))
    kofi.refit("Battery", 2)
    kofi.refit("Head gasket", 0)
    kofi.refit("Cylinder head", 6)
    tab = kofi.open_tab()
    tab.click(role(:tab, "Trays"))
    expect tab.texts(css(".tray-card h2")) == ["Tray 2", "Tray 10", "Tray SHELF"]
    expect tab.texts(css(".tray-card .contents")) == ["2 pieces, 19 bolts", "4 bolts", "Empty"]
    expect tab.texts(css(".tray-card li button")) == ["Rocker cover", "Manifold", "Cylinder head"]
    expect tab.texts(css(".tray-card li span")) == ["6 bolts", "13 bolts", "4 bolts left over"]
  })
}

test "the map shows where each piece stands, and opens it" with scenarios, test_tabs {
  play(() => {
    kofi = rebuilding(joined("kofi"))
    kofi.refit("Head gasket", 0)
    kofi.refit("Cylinder head", 6)
    tab = kofi.open_tab()
    tab.click("Map")
    expect tab.texts(css(".box .name"))
      == ["Battery", "Rocker cover", "Manifold", "Cylinder head", "Head gasket"]
    expect tab.texts(css(".box .detail"))
      == ["Tray SHELF", "Tray 2", "Tray 2", "4 bolts left over", "Back on"]
    expect tab.texts(css(".box.ready .name")) == ["Battery"]
      and tab.count(css(".map svg > path[d^=M][d*=C]")) == 3
    tab.click("Battery: Can go back now")
    expect tab.is_visible("All 2 are in")
  })
}
