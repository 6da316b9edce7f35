import test_tabs { css, role }
import server/scenarios
import ./account { joined, signed_in }
import ./helpers { Worker, booked_in, practicing, race, refusal_at }
import ./main { play }
import ./people { invited }
import ./round

test "only the master settles, and no more than is missing" with scenarios {
  play(() => {
    (kofi, master) = practicing()
    kofi.check("F", [8])
    expect kofi.settle("Cylinder head", 2) fails e and e.kind is :forbidden
    expect master.settle("Cylinder head", 3) fails e and e.message.contains("has 2 bolts missing")
    expect master.settle("Cylinder head", 0) fails e and e.message == "Say what you're settling."
    expect master.settle("Cylinder head", 1, piece: true) fails e
      and e.message == "Cylinder head itself isn't missing."
    master.settle("Cylinder head", 1)
    expect kofi.piece("Cylinder head").missing == Missing { bolts: 1 }
    expect kofi.history().size == 3
    expect kofi.history()[0] == "Master settled 1 of 2 missing bolts of Cylinder head: “Bought one”"
  })
}

test "he settles the piece, some of its bolts, or both" with scenarios {
  play(() => {
    (kofi, master) = practicing()
    kofi.check("G", [0], absent: "Battery")
    (piece, bolts, line) = each(
      (true, 0, "the missing Battery"),
      (false, 2, "2 of 2 missing bolts of Battery"),
      (true, 1, "the missing Battery, and 1 of 2 missing bolts"),
    )

    master.settle("Battery", bolts, piece: piece, why: "Found")
    expect kofi.piece("Battery").missing == Missing { piece: not piece, bolts: 2 - bolts }
    expect kofi.tray("G").pieces[0].bolts_in_tray == bolts
    expect kofi.history()[0] == "Master settled {line}: “Found”"
  })
}

type Meanwhile = more_missing | some_settled | settled_and_lost_again | same_found | piece_moved

test "a settlement is refused just if what's missing of its piece has changed" with scenarios {
  play(() => {
    (kofi, master) = practicing()
    kofi.check("F", [8])
    seen = Seen.of(master.piece("Cylinder head").missing_ref)
    change = each(Meanwhile.all)
    match change {
      :more_missing => kofi.check("F", [7])
      :some_settled => master.settle("Cylinder head", 1)
      :settled_and_lost_again => {
        master.settle("Cylinder head", 1)
        kofi.check("F", [8])
      }
      :same_found => kofi.check("F", [8])
      :piece_moved => kofi.correct("Cylinder head", it => { it.tray = "A" })
    }

    late = Server.settling.settle(seen, Missing { bolts: 1 }, "Bought one")
    if change is :same_found | :piece_moved {
      master.client.send(late)
    } else {
      expect master.client.send(late) fails e and e.code == "changed_elsewhere"
    }
  })
}

test "if two masters settle one bolt at once, it's settled once" with scenarios {
  play(() => {
    (kofi, master) = practicing()
    (yaw, _) = invited("yaw", :master)
    kofi.check("F", [8])
    seen = Seen.of(master.piece("Cylinder head").missing_ref)
    settling_one = Server.settling.settle(seen, Missing { bolts: 1 }, "Bought one")
    race((master.client, settling_one), (yaw, settling_one), statuses => {
      expect statuses.count(it => it == 200) == 1
      expect kofi.piece("Cylinder head").missing.bolts == 1
    })
  })
}

test "what's missing stays with a piece that's taken off or sent back" with scenarios {
  play(() => {
    (kofi, master) = practicing()
    master.mark("Water pump")
    kofi.refit("Water pump", 1)
    kofi.check("E", [1, 0])
    if each(true, false) {
      kofi.take_off("Water pump")
    } else {
      master.send_back("Water pump", "Leaks")
    }

    expect kofi.piece("Water pump").missing == Missing { bolts: 1 }
    expect kofi.tray("E").pieces[0].bolts_in_tray == 2
    kofi.check("E", [2, 0])
    expect kofi.piece("Water pump").missing == Missing { bolts: 1 }
  })
}

// Kofi has taken off just a sump, and finds 13 of its 14 bolts.
fn short_sump() -> (Worker, Worker) {
  kofi = booked_in(joined("kofi"))
  kofi.record("Sump", "A", 14, [])
  kofi.check("A", [13])
  (copy kofi, kofi.beside(signed_in("master")))
}

test "nobody deletes or recounts a piece until what's missing of it is settled"
    with scenarios, test_tabs {
  play(() => {
    (kofi, master) = short_sump()
    refusal = "The master has to settle what's missing of Sump first."
    for worker in [copy kofi, copy master] {
      for bolts in [13, 15] {
        expect worker.correct("Sump", it => { it.bolts = bolts }) fails e and e.message == refusal
      }

      expect worker.delete("Sump") fails e and e.message == refusal
      expect not worker.piece("Sump").may_delete
    }

    kofi.correct("Sump", it => { it.tray = "B" })
    tab = kofi.open_tab()
    expect tab.texts(css(".figures dd")) == ["1", "14", "1"]
    expect tab.texts(css(".piece-row .badge")) == ["1 bolt missing"]
    tab.click(role(:tab, "Trays"))
    expect tab.texts(css(".tray-card h2, .contents, .missing-line"))
      == ["Tray B", "1 piece, 13 bolts", "Sump: 1 bolt missing"]
    master.settle("Sump", 1, why: "Miscounted")
    master.correct("Sump", it => { it.bolts = 13 })
  })
}

// ## What's shown

fn row_of(group: Str) -> Text { css("#{group} .piece-row strong") }

test "a piece goes on with its other bolts, and holds up the rest until it's settled"
    with scenarios, test_tabs {
  play(() => {
    (kofi, master) = practicing()
    kofi.check("F", [9])
    kofi.refit("Head gasket", 0)
    master.pass("Head gasket")
    kofi.refit("Water pump", 3)
    expect kofi.refit("Cylinder head", 10) fails e
      and e.message.contains("can only have 9 bolts in")
    tab = kofi.open_tab()
    expect tab.texts(css("#fetch b, #fetch small")) == ["Tray F", "for 1 piece, 9 bolts"]
    tab.click(row_of("ready"))
    expect tab.is_disabled("Bolt 10")
    tab.click("Bolt 7")
    expect tab.is_visible("Refit with 2 bolts left over and 1 missing")
    tab.click("All but the missing are in")
    tab.click("Refit with 1 bolt missing")
    expect tab.texts(css(".figures dt")) == ["Pieces on", "Bolts in", "Left over", "Missing"]
    expect tab.texts(css(".figures dd")) == ["3 of 15", "12 of 69", "0", "1"]
    expect tab.texts(row_of("missing")) == ["Cylinder head"]
    expect tab.count(css("#fetch, #ready, #short")) == 0
    expect kofi.refit("Camshafts", 20) fails e and e.message.contains("needs 1 more bolt")
    expect master.client.send(Server.round.size()) == 1

    master.settle("Cylinder head", 1)
    tab.reload()
    expect tab.texts(css(".figures dd")) == ["3 of 15", "12 of 69", "1"]
    expect tab.texts(css("#fetch b, #fetch small")) == ["Tray F", "for 1 bolt"]
    kofi.refit("Cylinder head", 10)
    expect kofi.piece("Camshafts").status is :ready
  })
}

test "a missing piece can't go back, even with a new part, until it's settled"
    with scenarios, test_tabs {
  play(() => {
    (kofi, master) = practicing()
    kofi.set_awaits_part("Head gasket", true)
    kofi.check("E", [3, 0], absent: "Water pump")
    tab = kofi.open_tab()
    expect tab.count(css("#fetch, #ready")) == 0
    expect tab.texts(css("#missing .piece-row .badge")) == ["Piece missing"]
    tab.click("Map")
    expect tab.texts(css(".box.missing text")) == ["Water pump", "Missing"]
    tab.click(role(:tab, "Trays"))
    expect tab.texts(css(".contents"))[4] == "1 piece, 3 bolts"
    tab.click("Water pump")
    for step in ["Needs a new part", "The part is here"] {
      tab.click(step)
      expect not tab.is_visible("All 3 are in")
      for worker in [copy kofi, copy master] {
        expect worker.refit("Water pump", 3) fails e and e.message.contains("is missing")
      }
    }

    master.settle("Water pump", 0, piece: true)
    expect kofi.piece("Water pump").status is :ready
    kofi.refit("Water pump", 3)
  })
}

test "the car's card and the round show what's missing, and the badge counts a piece once"
    with scenarios, test_tabs {
  play(() => {
    (kofi, master) = practicing()
    kofi.refit("Water pump", 0)
    kofi.check("E", [1, 0])
    kofi.check("G", [1], absent: "Battery")
    tab = master.open_tab()
    expect tab.texts(css("#short small")) == ["1 of 3 bolts left over"]
    tab.visit("/")
    expect tab.texts(css(".car-card .badge"))
      == ["1 can go back", "1 bolt left over", "1 piece and 3 bolts missing"]
    tab.visit("/round")
    expect tab.texts(css("nav .badge")) == ["2"]
    expect tab.texts(css(".figures dt"))
      == ["To inspect", "Bolts left over", "Missing", "To sign off"]
    expect tab.texts(css(".figures dd")) == ["0", "1", "4", "0"]
    expect tab.texts(css(".stop strong, .stop .badge"))
      == ["Water pump", "2 bolts missing", "Battery", "Piece and 1 bolt missing"]
  })
}

// ## Settling through the page

test "the master settles from his round, and has to say why" with scenarios, test_tabs {
  play(() => {
    (kofi, master) = practicing()
    kofi.check("F", [8], absent: "Cylinder head")
    bench = kofi.client.open_tab("/cars/{kofi.car_id}?piece=14")
    expect bench.is_visible("Piece 14") and not bench.is_visible("Settle what's missing")

    tab = master.client.open_tab("/round")
    tab.click("Cylinder head")
    tab.click("Settle what's missing")
    tab.type("Bolts to settle", "3")
    tab.type("Why?", each("", " "))
    tab.click("Settle")
    expect refusal_at(tab, "Why?") is not none
    tab.type("Why?", "Bought them")
    tab.click("Settle")
    expect refusal_at(tab, "Bolts to settle") == "Cylinder head has 2 bolts missing."
    tab.type("Bolts to settle", "2")
    tab.click("Settle")
    expect tab.texts(css(".stop .badge")) == ["Piece missing"]

    tab.click("Cylinder head")
    tab.click("Settle what's missing")
    tab.type("Why?", "It was at the skimmer's")
    tab.click("Settle")
    expect kofi.piece("Cylinder head").missing == Missing {}
    expect tab.address() == "/round" and tab.count(css("nav .badge, dialog")) == 0
  })
}

test "his press is stopped if more has gone missing while his form was open"
    with scenarios, test_tabs {
  play(() => {
    (kofi, master) = practicing()
    kofi.check("F", [9])
    tab = master.client.open_tab("/cars/{kofi.car_id}?piece=14")
    tab.click("Settle what's missing")
    tab.type("Bolts to settle", "1")
    tab.type("Why?", "Bought one")
    kofi.check("F", [8])
    test_tabs.wait(15s)
    tab.click("Settle")
    expect kofi.piece("Cylinder head").missing.bolts == 2
    tab.click("Settle")
    expect kofi.piece("Cylinder head").missing.bolts == 1
  })
}
