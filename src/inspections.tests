import test_tabs { css, role }
import server/scenarios { becomes_true }
import ./account { joined, signed_in }
import ./helpers { Worker, click_each, pump_and_sump, race, rebuilding }
import ./main { play }
import ./reassembly

// Kofi and the master, at a car whose head gasket the master wants to see.
fn with_marked_gasket() -> (Worker, Worker) {
  kofi = rebuilding(joined("kofi"))
  master = kofi.beside(signed_in("master"))
  master.mark("Head gasket")
  (kofi, master)
}

test "nobody covers a marked piece until the master has passed it" with scenarios {
  play(() => {
    (kofi, master) = with_marked_gasket()
    expect master.pass("Head gasket") fails e and e.message.contains("isn't back on")
    kofi.refit("Head gasket", 0)
    for worker in [copy kofi, copy master] {
      expect worker.refit("Cylinder head", 10) fails e
        and e.message == "The master has to pass Head gasket before Cylinder head covers it."
    }

    master.pass("Head gasket")
    kofi.refit("Cylinder head", 10)
  })
}

test "an apprentice can't mark, pass, send back or call off" with scenarios {
  play(() => {
    (kofi, _) = with_marked_gasket()
    kofi.refit("Head gasket", 0)
    gasket = kofi.seen("Head gasket")
    expect kofi.pass("Head gasket") fails e and e.message.starts_with("Only the master can")
    expect kofi.mark("Battery") fails e and e.kind is :forbidden
    expect kofi.client.send(Server.inspections.call_off(gasket)) fails e and e.kind is :forbidden
    expect kofi.client.send(Server.inspections.send_back(gasket, "No")) fails e
      and e.kind is :forbidden
  })
}

test "a piece that's short of a bolt can't be passed" with scenarios {
  play(() => {
    (kofi, master) = with_marked_gasket()
    master.mark("Battery")
    kofi.refit("Battery", 1)
    expect master.pass("Battery") fails e and e.message.contains("with all its bolts")
  })
}

test "a piece that comes off again loses its pass, and a late pass doesn't count" with scenarios {
  play(() => {
    (kofi, master) = with_marked_gasket()
    kofi.refit("Head gasket", 0)
    late_pass = Server.inspections.pass(master.seen("Head gasket"))
    master.pass("Head gasket")
    kofi.take_off("Head gasket")
    kofi.refit("Head gasket", 0)
    expect master.client.send(late_pass) fails e and e.code == "changed_elsewhere"
    expect kofi.piece("Head gasket").status is :awaits_inspection
  })
}

test "a recount that leaves a passed piece short takes its pass away" with scenarios {
  play(() => {
    (kofi, master) = with_marked_gasket()
    kofi.refit("Head gasket", 0)
    master.pass("Head gasket")
    master.correct("Head gasket", it => { it.bolts = 2 })
    expect kofi.piece("Head gasket").status is :short_of_bolts
    kofi.refit("Head gasket", 2)
    expect kofi.piece("Head gasket").status is :awaits_inspection
  })
}

test "a piece that's covered already can't be marked" with scenarios {
  play(() => {
    (kofi, master) = with_marked_gasket()
    master.call_off("Head gasket")
    kofi.refit("Head gasket", 0)
    kofi.refit("Cylinder head", 10)
    expect master.mark("Head gasket") fails e and e.message.contains("Take that off first")
  })
}

test "if the master marks a piece just as an apprentice covers it, only one of them succeeds"
    with scenarios {
  play(() => {
    kofi = rebuilding(joined("kofi"))
    master = signed_in("master")
    kofi.refit("Head gasket", 0)
    marking = Server.inspections.mark(kofi.seen("Head gasket"))
    covering = Server.reassembly.refit(kofi.seen("Cylinder head"), 10)
    race((master, marking), (kofi.client, covering), statuses => {
      expect statuses.sorted() == [200, 400]
      expect (kofi.piece("Head gasket").inspection is :awaited) == (statuses[0] == 200)
      expect (kofi.piece("Cylinder head").bolts_in == 10) == (statuses[1] == 200)
    })
  })
}

test "the master sends a piece back and then passes it, as an apprentice watches"
    with scenarios, test_tabs {
  play(() => {
    kofi = rebuilding(joined("kofi"))
    (bench, office) = (kofi.open_tab(), kofi.beside(signed_in("master")).open_tab())
    office.click("Head gasket")
    office.click("Mark for inspection")
    office.click("Close")
    kofi.refit("Head gasket", 0)
    expect becomes_true(15s, () => bench.texts(css("#inspect strong")) == ["Head gasket"])
    expect bench.texts(css("#ready strong")) == ["Battery"]
    expect bench.texts(css("#fetch b")) == ["Tray SHELF"]
    bench.click("Head gasket")
    expect not bench.is_visible("Pass it") and not bench.is_visible("Call off the inspection")

    office.reload()
    office.click("Head gasket")
    office.click("Send it back")
    office.type("What has to be put right?", "It's upside down")
    office.click("Send back")
    expect becomes_true(15s, () => bench.has_text(role(:dialog), "It's upside down"))
    bench.click("Close")

    kofi.refit("Head gasket", 0)
    office.reload()
    office.click("Head gasket")
    office.click("Pass it")
    expect becomes_true(
      15s,
      () => bench.texts(css("#ready strong")) == ["Cylinder head", "Battery"],
    )
    expect bench.texts(css("#done li .badge")) == ["Passed"]
  })
}

test "the reason for sending a piece back goes when its inspection is called off"
    with scenarios, test_tabs {
  play(() => {
    master = pump_and_sump(signed_in("master"))
    master.mark("Pump")
    master.refit("Pump", 6)
    master.send_back("Pump", "Crooked")
    (tab, badges) = (master.open_tab(), css(".piece-row .badge"))
    expect tab.texts(badges) == ["Sent back"]
    tab.click("Pump")
    expect tab.texts(css("dialog .alert")) == ["The master sent it back: “Crooked”"]

    tab.click("Call off the inspection")
    expect tab.count(css("dialog .alert")) == 0
    tab.click("Close")
    expect tab.count(badges) == 0

    click_each(tab, ["Pump", "Mark for inspection"])
    expect tab.count(css("dialog .alert")) == 0
    tab.click("Close")
    expect tab.texts(badges) == ["Master to see"]
  })
}
