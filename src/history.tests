import calls { Edit }
import test_tabs { css }
import server/scenarios
import ./account { joined, signed_in }
import ./helpers { booked_in, corolla, pump_and_sump, rebuilding, stripping }
import ./loose_bolts
import ./main { play }
import ./people { invited }
import ./piece { PieceDetails }
import ./cars

test "the history says who did what, for the car and for each piece" with scenarios, test_tabs {
  play(() => {
    kofi = rebuilding(joined("kofi"))
    ama = kofi.beside(joined("ama"))
    _ = stripping(ama.client, "AS 77-21")
    ama.refit("Battery", 1)
    ama.refit("Head gasket", 0)
    kofi.refit("Battery", 2)
    kofi.correct("Battery", it => { it.tray = "C" })

    tab = kofi.open_tab()
    tab.click("Battery")
    expect tab.texts(css("dialog .history p")) == [
      "kofi took off Battery, into tray SHELF with 2 bolts",
      "ama refitted Battery: 1 of 2 bolts in",
      "kofi put more bolts in Battery: 2 of 2 bolts in",
      "kofi corrected Battery: moved from tray SHELF to C",
    ]

    tab.click("Close")
    tab.click("History")
    lines = tab.texts(css(".history p"))
    expect lines.size == 11 and lines[2] == "ama refitted Head gasket"
    expect lines[4] == "kofi finished the teardown" and lines[10] == "kofi booked the car in"
  })
}

test "the history says just what the master did, and each correction" with scenarios {
  play(() => {
    master = rebuilding(signed_in("master"))
    (office, id) = (copy master.client, copy master.car_id)
    master.set_awaits_part("Battery", true)
    master.set_awaits_part("Battery", false)
    master.mark("Battery")
    master.refit("Battery", 2)
    master.send_back("Battery", "Loose")
    master.refit("Battery", 2)
    master.pass("Battery")
    master.take_off("Battery")
    master.call_off("Battery")
    master.correct("Cylinder head", it => {
      it = PieceDetails { name: "Head", tray: "10", bolts: 8, covered_by: [1, 2], note: "Warped" }
    })

    master.photograph("Manifold")
    master.delete("Manifold")
    master.report_loose(2, "Floor")
    found = master.sheet().loose_bolts
    office.send(Server.loose_bolts.account_for(id, found[0].id, "Spares"))
    _ = office.send(Server.cars.update(id, Edit.of(corolla(), corolla("AS 77-21"))))
    master.abandon()
    master.reopen()

    lines = office.send(Server.history.of_car(id, none)).lines.reversed()
    expect lines[7..].map(line => line.text) == [
      "noted that Battery needs a new part",
      "noted that the part for Battery is here",
      "marked Battery for inspection",
      "refitted Battery: 2 of 2 bolts in",
      "sent Battery back: “Loose”",
      "refitted Battery: 2 of 2 bolts in",
      "inspected and passed Battery",
      "took Battery off again",
      "called off inspecting Battery",
      "corrected Cylinder head: now called Head, bolts changed from 10 to 8, now under Battery, "
        + "no longer under Manifold, note changed",
      "photographed Manifold",
      "deleted Manifold, with 13 bolts",
      "found 2 loose bolts (Floor)",
      "accounted for 2 loose bolts (Floor): “Spares”",
      "changed the car's details to AS 77-21, Toyota Corolla, Head gasket",
      "closed the job unfinished",
      "reopened the job",
    ]
  })
}

test "older lines start where the newer ones end" with scenarios, test_tabs {
  play(() => {
    kofi = stripping(joined("kofi"))
    for number in 1..=46 { kofi.record("Clip {number}", "A", 0, []) }
    tab = kofi.open_tab()
    tab.click("History")
    expect tab.count(css(".history p")) == 50
    tab.click("Older")
    expect tab.texts(css(".history p"))
      == ["kofi took off Battery, into tray SHELF with 2 bolts", "kofi booked the car in"]
  })
}

test "a disabled apprentice's work stays, under his latest name" with scenarios, test_tabs {
  play(() => {
    ((client, kofi_id), office) = (invited("kofi"), signed_in("master"))
    kofi = pump_and_sump(client)
    kofi.refit("Pump", 6)
    kofi.report_loose(1, "Floor")
    kofi.check("B", [14])
    _ = office.send(Server.people.rename(kofi_id, Edit.of("kofi", "Kofi Boateng")))
    office.send(Server.people.set_disabled(kofi_id, true))

    tab = kofi.beside(office).open_tab()
    expect tab.texts(css("#loose small")) == ["Floor · found by Kofi Boateng"]
    tab.click("Pump")
    expect tab.texts(css("dialog .history p")) == [
      "Kofi Boateng took off Pump, into tray A with 6 bolts",
      "Kofi Boateng refitted Pump: 6 of 6 bolts in",
    ]

    tab.visit("/store")
    expect tab.texts(css(".shelf .tray")) == ["Tray B"]
    expect tab.texts(css(".shelf small"))[0].starts_with("Checked by Kofi Boateng, ")
  })
}

test "a piece that's deleted and recorded again has a new number, and a new history"
    with scenarios, test_tabs {
  play(() => {
    master = booked_in(signed_in("master"))
    master.record("Pump", "A", 6, [])
    master.record("Sump", "B", 14, [])
    master.delete("Sump")
    master.record("Sump", "B", 12, [])
    tab = master.open_tab()
    tab.click("Sump")
    expect tab.is_visible("Piece 3")
    expect tab.texts(css("dialog .history p"))
      == ["Master took off Sump, into tray B with 12 bolts"]
  })
}
