import test_tabs { BrowserTab, css, role }
import text_search
import unicode
import server/scenarios { kill, start }
import ./account { joined, signed_in }
import ./car { CarDetails }
import ./helpers {
  Worker, as_picture, booked_in, corolla, head_job, race, rebuilding, stripping, tiny_png,
}
import ./keystrokes { Keystrokes }
import ./main { play }
import ./photos
import ./worksheet

test "only the master signs off, and only once all is on, bolted, passed and accounted for"
    with scenarios {
  play(() => {
    kofi = rebuilding(joined("kofi"))
    master = kofi.beside(signed_in("master"))
    kofi.refit_all_but_battery()
    expect master.sign_off() fails e and e.message.contains("no bolt left over")
    kofi.refit("Battery", 1)
    expect master.sign_off() fails e and e.kind is :invalid
    kofi.refit("Battery", 2)
    master.mark("Battery")
    expect master.sign_off() fails e and e.kind is :invalid
    master.pass("Battery")
    expect kofi.sign_off() fails e and e.kind is :forbidden
    kofi.report_loose(1, "Floor")
    expect master.sign_off() fails e and e.kind is :invalid
  })
}

test "a job with no pieces isn't ready to sign off, and is closed unfinished"
    with scenarios, test_tabs {
  play(() => {
    kofi = head_job(joined("kofi"))
    master = kofi.beside(signed_in("master"))
    kofi.finish_teardown()
    master.delete("Head gasket")
    master.delete("Cylinder head")
    expect master.sign_off() fails e and e.message.contains("Close the job unfinished")

    tab = master.open_tab()
    expect tab.is_visible("Nothing to put back") and not tab.is_visible("Sign off")
    tab.visit("/")
    expect tab.count(css(".car-card")) == 1 and tab.count(css(".car-card .badge")) == 0
    tab.visit("/round")
    expect tab.is_visible("Nothing needs you") and tab.count(css("nav .badge")) == 0
    expect tab.texts(css(".figures dd")) == ["0", "0", "0"]

    master.abandon()
    expect master.sheet().stage == :abandoned
  })
}

test "a closed job can't be changed, and frees its plate" with scenarios {
  play(() => {
    kofi = rebuilding(joined("kofi"))
    master = kofi.beside(signed_in("master"))
    expect kofi.abandon() fails e and e.kind is :forbidden
    master.abandon()
    expect kofi.refit("Battery", 2) fails e and e.message.contains("This job is closed")
    expect master.record("Clip", "A", 0, []) fails e and e.message.contains("This job is closed")

    expect kofi.photograph("Battery") fails e and e.message.contains("This job is closed")

    reopening = Server.closing.reopen(master.seen_car())
    expect kofi.client.send(reopening) fails e and e.kind is :forbidden
    _ = booked_in(kofi.client)
    expect master.client.send(reopening) fails e and e.message.contains("already has an open job")
  })
}

test "if a photo arrives just as the job is closed, only one of them is saved" with scenarios {
  play(() => {
    kofi = rebuilding(joined("kofi"))
    master = signed_in("master")
    closing = Server.closing.abandon(kofi.seen_car())
    uploading = Server.photos.set(kofi.car_id, 1, none, as_picture(tiny_png()))
    race((master, closing), (kofi.client, uploading), statuses => {
      expect statuses.sorted() == [200, 400]
      car = master.send(Server.worksheet.of_car(kofi.car_id))
      expect (car.stage is :abandoned) == (statuses[0] == 200)
      expect (car.pieces[0].photo_id is not none) == (statuses[1] == 200)
    })
  })
}

test "a late close doesn't end a job that has been reopened" with scenarios {
  play(() => {
    master = rebuilding(signed_in("master"))
    late = Server.closing.abandon(master.seen_car())
    master.client.send(late)
    master.reopen()
    expect master.client.send(late) fails e and e.code == "changed_elsewhere"
  })
}

fn close_restart_and_reopen(master: Worker) {
  master.abandon()
  kill()
  start([])
  master.reopen()
}

test "a job reopens at the stage at which it was last closed" with scenarios {
  play(() => {
    kofi = head_job(joined("kofi"))
    master = kofi.beside(signed_in("master"))
    close_restart_and_reopen(master)
    expect kofi.sheet().stage == :teardown
    expect kofi.refit("Head gasket", 0) fails e and e.message.contains("Finish the teardown")
    kofi.correct("Cylinder head", it => { it.bolts = 11 })

    kofi.finish_teardown()
    close_restart_and_reopen(master)
    expect kofi.sheet().stage == :reassembly
    kofi.refit("Head gasket", 0)
    expect kofi.correct("Cylinder head", it => { it.bolts = 12 }) fails e and e.kind is :forbidden
  })
}

test "the master signs a car off, finds it among the closed jobs, and reopens it"
    with scenarios, test_tabs {
  play(() => {
    master = rebuilding(signed_in("master"))
    _ = rebuilding(master.client, "AS 77-21")
    master.refit_all_but_battery()
    tab = master.open_tab()
    expect not tab.is_visible("Sign off")
    tab.click("Battery")
    tab.click("All 2 are in")
    tab.click("Refit with every bolt in")
    tab.click("Sign off")
    tab.click("Yard")
    expect tab.texts(css(".car-card .plate")) == ["AS 77-21"]

    tab.click("Closed jobs")
    expect tab.texts(css("tbody .plate")) == ["GR 4521-09"]
    expect tab.texts(css("tbody .badge")) == ["Signed off"]
    tab.click("GR 4521-09")
    expect not tab.is_visible("I found a loose bolt")
    tab.click("Reopen the job")
    tab.click("Yard")
    expect tab.texts(css(".car-card .plate")) == ["GR 4521-09", "AS 77-21"]
  })
}

test "a closed job doesn't send anyone for its trays" with scenarios, test_tabs {
  play(() => {
    master = rebuilding(signed_in("master"))
    master.abandon()
    tab = master.open_tab()
    expect not tab.is_visible("Trays to fetch") and not tab.screen().contains("Can go back now")
  })
}

test "each view says that a piece can go back now just if its refit is accepted"
    with scenarios, test_tabs {
  play(() => {
    office = signed_in("master")
    master = if each(true, false) { rebuilding(office) } else { stripping(office) }
    if each(false, true) { master.abandon() }

    tab = master.open_tab()
    tab.click(role(:tab, "Map"))
    on_map = tab.screen().contains("Can go back now")
    tab.click(role(:tab, "Put back"))
    in_list = tab.screen().contains("Can go back now")
    has_trays = tab.is_visible("Trays to fetch")
    tab.click("Battery")
    in_dialog = tab.has_text(role(:dialog), "Can go back now")

    is_accepted = not (master.refit("Battery", 2) fails _)
    expect [on_map, in_list, has_trays, in_dialog] == [is_accepted; 4]
  })
}

// Closes a job for each plate, and opens the list. The first is a Corolla, and the rest Almeras.
fn closed_jobs_tab(plates: [Str]) -> BrowserTab {
  office = signed_in("master")
  for i, plate in plates {
    vehicle = if i == 0 { "Toyota Corolla" } else { "Nissan Almera" }
    booked_in(office, CarDetails { plate, vehicle, job: "Clutch" }).abandon()
  }

  joined("kofi").open_tab("/closed")
}

fn plates_found(tab: BrowserTab, typed: Str) -> List<Text> {
  tab.type("Search", typed)
  test_tabs.wait(1s)
  tab.texts(css("tbody .plate")).sorted()
}

test "a closed job is found by its plate, however that's spaced" with scenarios, test_tabs {
  play(() => {
    tab = closed_jobs_tab(["GR 4521-09", "AS 77-21"])
    for typed in [
      "GR452109", "gr4521", "gr-4521-09", "GR 4521-09", "4521 09", "09 GR", "corolla 4521",
    ] {
      expect plates_found(tab, typed) == ["GR 4521-09"]
    }

    for typed in ["as7721", "almera"] { expect plates_found(tab, typed) == ["AS 77-21"] }
    for typed in ["GR452108", "?!", "corolla gr4521"] { expect plates_found(tab, typed) == [] }
    for typed in ["", "clutch", "-"] {
      expect plates_found(tab, typed) == ["AS 77-21", "GR 4521-09"]
    }
  })
}

test "a job is listed just if its plate has what's typed, or its row has each word" (
  plate: Keystrokes,
  searches: [Keystrokes; 6],
) with scenarios, test_tabs {
  set_time_limit(2m)
  play(() => {
    tab = closed_jobs_tab(["7{plate.map(key => key.typed).join("/")}"])
    cells = tab.texts(css("tbody td:not(:has(.badge))"))
    for keys in searches[..] + [copy plate] {
      (typed, counted) =
        (keys.map(key => key.typed).join(""), keys.map(key => key.counts_as).join(""))
      has_plate = counted != "" and plate.map(key => key.counts_as).join("").contains(counted)
      has_words = unicode.words(typed).all(word => cells.any(it => text_search.contains(it, word)))
      expect plates_found(tab, typed).size == if has_plate or has_words { 1 } else { 0 }
    }
  })
}
