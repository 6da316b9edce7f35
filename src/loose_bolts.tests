import test_tabs { css, role }
import server/scenarios
import ./account { joined, signed_in }
import ./helpers { head_job, pump_and_sump, rebuilding }
import ./main { play }

test "loose bolts count as left over until the master accounts for them" with scenarios, test_tabs {
  play(() => {
    kofi = rebuilding(joined("kofi"))
    kofi.refit("Battery", 1)
    bench = kofi.open_tab()
    bench.click("I found a loose bolt")
    bench.type("How many?", "2")
    bench.type("Where?", "Under the car")
    bench.click("Tell the master")
    expect bench.texts(css(".figures dd")) == ["1 of 5", "1 of 31", "3"]
    expect bench.texts(css("#loose small")) == ["Under the car · found by kofi"]
    expect not bench.is_visible("Account for")

    id = kofi.sheet().loose_bolts[0].id
    clearing = Server.loose_bolts.account_for(kofi.car_id, id, "Nothing")
    expect kofi.client.send(clearing) fails e and e.kind is :forbidden

    master = kofi.beside(signed_in("master"))
    office = master.open_tab()
    office.click("Account for")
    office.type("Where do they belong?", "They're from the Urvan")
    office.click("Clear them")
    expect office.texts(css(".figures dd")) == ["1 of 5", "1 of 31", "1"]
    expect master.client.send(clearing) fails e and e.message.contains("accounted for already")
  })
}

test "a closed job says what to do with a bolt, which is reported once it's reopened"
    with scenarios, test_tabs {
  play(() => {
    kofi = head_job(joined("kofi"))
    master = kofi.beside(signed_in("master"))
    kofi.finish_teardown()
    kofi.refit("Head gasket", 0)
    kofi.refit("Cylinder head", 10)
    if each(true, false) { master.sign_off() } else { master.abandon() }

    (bench, office) = (kofi.open_tab(), master.open_tab())
    to_apprentice = "If you find a bolt from this car, take it to the master."
    to_master = "If a bolt from this car is found, reopen the job to report it."
    expect bench.screen().contains(to_apprentice) and not bench.screen().contains(to_master)
    expect office.screen().contains(to_master) and not office.screen().contains(to_apprentice)
    reporting = Server.loose_bolts.report(kofi.car_id, 1, "Floor")
    expect kofi.client.send(reporting) fails e and e.message.contains("This job is closed")

    office.click("Reopen the job")
    expect not office.screen().contains(to_master)
    kofi.client.send(reporting)
    office.visit("/round")
    expect office.texts(css(".stop .plate")) == ["GR 4521-09"]
    expect office.texts(css(".figures dd")) == ["0", "1", "0"]
  })
}

test "a car has at most 50 open reports of loose bolts" with scenarios {
  play(() => {
    master = rebuilding(signed_in("master"))
    reporting = Server.loose_bolts.report(master.car_id, 1, "Floor")
    for _ in 0..50 { master.client.send(reporting) }
    expect master.client.send(reporting) fails e and e.message.contains("earlier loose bolts first")

    id = master.sheet().loose_bolts[0].id
    master.client.send(Server.loose_bolts.account_for(master.car_id, id, "Spare"))
    master.client.send(reporting)
  })
}

test "a report is refused if its job has closed, and stays in its form" with scenarios, test_tabs {
  play(() => {
    kofi = pump_and_sump(joined("kofi"))
    tab = kofi.open_tab()
    tab.click("I found a loose bolt")
    tab.type("Where?", "Floor")
    kofi.beside(signed_in("master")).abandon()
    expect test_tabs.becomes_true(20s, () => tab.has_text(css("main"), "Closed unfinished on"))
    tab.click("Tell the master")
    expect tab.has_text(role(:dialog), "This job is closed. The master has to reopen it first.")
    expect tab.value("Where?") == "Floor" and kofi.sheet().loose_bolts.is_empty()
  })
}
