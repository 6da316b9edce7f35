import test_tabs { css, role }
import server/scenarios { TestClient }
import ./account { joined, signed_in }
import ./helpers { rebuilding, stripping }
import ./main { play }

// Four cars, each at a different point. Returns Kofi and the master.
fn busy_yard() -> (TestClient, TestClient) {
  (kofi, master) = (joined("kofi"), signed_in("master"))
  _ = stripping(kofi, "GT 1-20")

  waiting = rebuilding(kofi, "GT 2-20")
  waiting.beside(master).mark("Head gasket")
  waiting.beside(master).mark("Manifold")
  waiting.refit("Head gasket", 0)
  waiting.set_awaits_part("Rocker cover", true)

  short = rebuilding(kofi, "GT 3-20")
  short.refit("Head gasket", 0)
  short.refit("Cylinder head", 7)
  short.report_loose(2, "Floor")

  whole = rebuilding(kofi, "GT 4-20")
  whole.refit_all_but_battery()
  whole.refit("Battery", 2)
  (kofi, master)
}

test "each car's card says how far it has got, and what holds it up" with scenarios, test_tabs {
  play(() => {
    (kofi, _) = busy_yard()
    tab = kofi.open_tab("/")
    expect tab.texts(css(".car-card .count"))
      == ["5 pieces off, 31 bolts", "1 of 5 pieces on", "2 of 5 pieces on", "5 of 5 pieces on"]
    expect tab.texts(css(".car-card .badge")) == [
      "Being stripped",
      "1 can go back", "1 for the master", "1 new part to come",
      "1 can go back", "5 bolts left over",
      "Ready to sign off",
    ]

    expect tab.count(css(`progress[value="2"][max="5"]`)) == 1
    expect not tab.is_visible(role(:link, "Round"))
    expect kofi.send(Server.round.cars()) fails e and e.kind is :forbidden
  })
}

test "the master's round has all that needs him, and he works from it" with scenarios, test_tabs {
  play(() => {
    (_, master) = busy_yard()
    tab = master.open_tab("/round")
    expect tab.texts(css("nav .badge")) == ["4"]
    expect tab.texts(css(".figures dd")) == ["1", "5", "1"]
    expect tab.texts(css(".stop .plate")) == ["GT 2-20", "GT 3-20", "GT 4-20"]
    expect tab.texts(css(".stop strong"))
      == ["Head gasket", "Cylinder head", "2 loose bolts", "Every piece is on, with every bolt"]
    expect tab.texts(css(".stop .coming")) == ["Marked, and not ready for you yet: Manifold"]

    tab.click("Head gasket")
    tab.click("Pass it")
    tab.click("Sign off")
    expect tab.address() == "/round" and tab.texts(css(".figures dd")) == ["0", "5", "0"]
    expect tab.texts(css("nav .badge")) == ["2"]
  })
}

type Reason = loose_bolt | leftover_bolt | mark

test "any one reason puts a car on the round, until its job is closed" with scenarios {
  play(() => {
    master = rebuilding(signed_in("master"))
    expect master.client.send(Server.round.cars()).is_empty()
    reason = each(Reason.all)
    match reason {
      :loose_bolt => master.report_loose(1, "Floor")
      :leftover_bolt => master.refit("Battery", 1)
      :mark => master.mark("Battery")
    }

    expect master.client.send(Server.round.cars()).map(car => car.id) == [copy master.car_id]
    expect master.client.send(Server.round.size()) == if reason is :mark { 0 } else { 1 }
    master.abandon()
    expect master.client.send(Server.round.cars()).is_empty()
    expect master.client.send(Server.round.size()) == 0
  })
}

test "an empty round says so" with scenarios, test_tabs {
  play(() => {
    expect signed_in("master").open_tab("/round").is_visible("Nothing needs you")
  })
}
