import calls { Seen }
import test_tabs { css, role }
import server/saved_state
import server/scenarios { kill, start }
import ./account { joined, signed_in }
import ./closing { seen_car }
import ./helpers { Worker, answer, head_job, practicing }
import ./main { play }
import ./practice
import ./roles { Role }
import ./tray { Finding }
import ./trays

// Each heading, with the names of its trays.
fn listing(worker: Worker) -> List<Text> {
  worker.client.send(Server.storeroom.shelves()).map(shelf => {
    "{shelf.place}: {shelf.trays.map(stored => stored.tray.name).join(" ")}"
  })
}

fn due(worker: Worker) -> Text {
  all = worker.client.send(Server.storeroom.shelves()).flat_map(shelf => shelf.trays)
  all.filter(stored => stored.is_due).map(stored => stored.tray.name).join(" ")
}

test "the store groups trays by place, with no place last" with scenarios, test_tabs {
  play(() => {
    (kofi, _) = practicing()
    kofi.set_place("E", "Store, top shelf")
    kofi.set_place("F", "store,  TOP shelf")
    kofi.set_place("C", "Bench 2")
    tab = kofi.client.open_tab("/")
    tab.click(role(:link, "Store"))
    expect tab.texts(css(".shelf h2, .shelf .tray")) == [
      "Bench 2", "Tray C",
      "Store, top shelf", "Tray E", "Tray F",
      "No place", "Tray A", "Tray B", "Tray D", "Tray G",
    ]
  })
}

test "places are in alphabetical order, whatever their case or accents, and cars share them"
    with scenarios {
  play(() => {
    (kofi, _) = practicing()
    for (tray, place) in [
      ("A", "Yard"), ("B", "étagère"), ("C", " van"), ("D", "bench"), ("G", "Ez"),
    ] {
      kofi.set_place(tray, place)
    }

    head_job(kofi.client).set_place("E", "YARD\u{200b}")
    expect listing(kofi) == ["bench: D", "étagère: B", "Ez: G", " van: C", "Yard: A E", ": E F F"]
  })
}

test "a tray is listed while it has a piece that isn't on with all its bolts" with scenarios {
  play(() => {
    kofi = head_job(joined("kofi"))
    expect listing(kofi) == [": E F"]
    kofi.finish_teardown()
    kofi.refit("Head gasket", 0)
    kofi.refit("Cylinder head", 9)
    kofi.check("F", [0])
    expect listing(kofi) == [": F"]
    kofi.beside(signed_in("master")).settle("Cylinder head", 1)
    kofi.refit("Cylinder head", 10)
    expect listing(kofi).is_empty()
  })
}

test "a tray is due from exactly seven days after its last check, or after its car came in" {
  var db = State {}, tx = saved_state.fake_tx("master", Moment.epoch(), Role.master.rank())
  car_id = practice.add_engine(edit db, edit tx)
  var later = saved_state.fake_tx("kofi", Moment.epoch() + 24h * 6)
  seen =
    Seen.of(tray_list.of_car(db, car_id, db.cars.get(car_id) else panic("it was added"))[5].ref)
  _ = trays.check(edit db, edit later, seen, [Finding { number: 14, bolts: 10, is_there: true }])
  for (age, count) in [(24h * 7 - 1ms, 0), (24h * 7, 6), (24h * 13 - 1ms, 6), (24h * 13, 7)] {
    listed = shelves(backend.fake_user("kofi"), db, Moment.epoch() + age)[0].trays
    expect listed.count(stored => stored.is_due) == count
  }
}

test "trays fall due, and leave the store while their job is closed" with scenarios {
  play(() => {
    (kofi, master) = practicing()
    scenarios.wait(24h * 6)
    expect due(kofi) == ""
    kofi.check("F", [9])
    scenarios.wait(24h)
    expect due(kofi) == "A B C D E G"
    scenarios.wait(24h * 6)
    expect due(kofi) == "A B C D E F G"

    last_check = kofi.tray("F").last_check
    master.client.send(Server.closing.abandon(seen_car(master)))
    expect listing(kofi).is_empty()
    expect kofi.check("F", [9]) fails e and e.message.contains("This job is closed")
    expect kofi.set_place("F", "Office") fails e and e.message.contains("This job is closed")
    expect master.settle("Cylinder head", 1) fails e and e.message.contains("This job is closed")

    kill()
    start([])
    master.client.send(Server.closing.reopen(seen_car(master)))
    expect kofi.piece("Cylinder head").missing.bolts == 1
    expect kofi.tray("F").last_check == last_check and last_check?.checker == "kofi"
  })
}

test "the list can be narrowed to due trays, and a check starts from it" with scenarios, test_tabs {
  play(() => {
    kofi = head_job(joined("kofi"))
    scenarios.wait(24h * 7 - 10m)
    tab = kofi.client.open_tab("/store")
    tab.click("Only trays that are due")
    expect tab.is_visible("No tray is due")
    test_tabs.wait(12m)
    expect tab.texts(css(".shelf .tray, .shelf .badge")) == ["Tray E", "Due", "Tray F", "Due"]

    tab.click("Check tray F of GR 4521-09")
    answer(tab, "Cylinder head", "11", is_there: false)
    tab.click("Save the check")
    expect tab.is_visible("The check is saved. Take the 1 extra bolt to the master.")
    tab.click("Done")
    expect tab.texts(css(".shelf .tray")) == ["Tray E"]
    tab.click("Only trays that are due")
    expect tab.texts(css(".shelf .plate, .shelf p")) == [
      "GR 4521-09", "1 piece, no bolts",
      "GR 4521-09", "10 bolts", "Cylinder head: piece missing",
    ]

    checks = tab.texts(css(".shelf small"))
    expect checks[0] == "Never checked" and checks[1].starts_with("Checked by kofi, Mar 8, 2027")
  })
}

test "an empty store says so" with scenarios, test_tabs {
  play(() => {
    expect joined("kofi").open_tab("/store").is_visible("No trays to check")
  })
}
