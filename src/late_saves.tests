// A save can finish after its author has gone on to something else.
import test_tabs { BrowserTab, css, role, wait }
import server/scenarios
import ./account { joined, signed_in }
import ./cars { corolla }
import ./helpers { Worker }
import ./main { play }

// Both can go back.
fn pump_and_sump(client: scenarios.TestClient) -> Worker {
  worker = Worker { client, car_id: client.send(Server.cars.book_in(corolla())) }
  worker.record("Pump", "A", 6, [])
  worker.record("Sump", "B", 14, [])
  worker.finish_teardown()
  worker
}

fn click_each(tab: BrowserTab, labels: [Str]) {
  for label in labels { tab.click(label) }
}

test "a slow refit closes its own piece if that's open, and not the next"
    with scenarios, test_tabs {
  play(() => {
    kofi = pump_and_sump(joined("kofi"))
    (tab, moves_on) = (kofi.open_tab(), each(true, false))
    click_each(tab, ["Pump", "All 6 are in"])
    tab.set_network(each(:late_request(4s), :late_reply(4s), :offline))
    tab.click("Refit with every bolt in")
    if moves_on { click_each(tab, ["Close", "Sump", "Bolt 9"]) }
    tab.set_network(:ok)
    expect test_tabs.becomes_true(20s, () => tab.is_visible("Pump is back on."))
    wait(20s)
    expect kofi.piece("Pump").bolts_in == 6
    expect tab.is_visible(role(:dialog)) == moves_on
    if moves_on {
      expect tab.texts(css("dialog :is(h2, output)")) == ["Sump", "9 of 14 in"]
    }
  })
}

fn await_inspection(master: Worker, name: Str) {
  master.mark(name)
  master.refit(name, master.piece(name).details.bolts)
}

test "a slow pass leaves the next piece on the round open, with what's typed"
    with scenarios, test_tabs {
  play(() => {
    master = pump_and_sump(signed_in("master"))
    for name in ["Pump", "Sump"] { await_inspection(master, name) }
    tab = master.client.open_tab("/round")
    tab.click("Pump")
    tab.set_network(:late_request(4s))
    click_each(tab, ["Pass it", "Close", "Sump", "Send it back"])
    tab.type("What has to be put right?", "Crooked")
    wait(20s)
    expect master.piece("Pump").inspection == :passed
    expect tab.texts(css("dialog h2")) == ["Sump"]
    expect tab.value("What has to be put right?") == "Crooked"
  })
}
