import test_tabs { css, role }
import server/scenarios { anonymous }
import server/two_worlds
import ./account { joined, signed_in }
import ./helpers {
  Worker, as_picture, booked_in, pump_and_sump, stripping, tiny_png, try_tray_calls,
}
import ./main { play }
import ./history
import ./loose_bolts
import ./closing
import ./photos

const efua = Owner { name: "Auntie Efua", phone: "024 555 0142" }

test "the master notes whom to call, and an apprentice isn't shown" with scenarios, test_tabs {
  play(() => {
    master = stripping(signed_in("master"))
    tab = master.open_tab()
    tab.click("More")
    tab.click("Owner's name and phone")
    tab.type("Owner's name", "Auntie Efua")
    tab.type("Phone", "024 555 0142")
    tab.click("Save")
    expect tab.texts(css(".owner")) == ["Auntie Efua · 024 555 0142"]

    kofi = master.beside(joined("kofi"))
    expect not kofi.open_tab().received_text().contains("Efua")
    clearing = Server.owners.update(kofi.car_id, Edit.of(Owner {}, Owner {}))
    expect kofi.client.send(clearing) fails e and e.kind is :forbidden
  })
}

test "the owner's number is a link to call, and printed labels leave the owner out"
    with scenarios, test_tabs {
  play(() => {
    master = pump_and_sump(signed_in("master"))
    master.note_owner(Owner { name: "Efua Mensah", phone: "024 412 3456" })
    master.set_place("A", "Bench 2")
    tab = master.open_tab()
    tab.click(role(:tab, "Trays"))
    expect tab.attribute("024 412 3456", "href") == "tel:0244123456"
    off_paper = ["Efua Mensah", "024 412 3456", "Place of tray", "Check tray"]
    expect off_paper.all(text => tab.screen().contains(text))

    tab.set_printing(true)
    expect tab.texts(css(".tray-card :is(h2, .plate, .place)"))
      == ["Tray A", "GR 4521-09", "Bench 2", "Tray B", "GR 4521-09"]
    expect not off_paper.any(text => tab.screen().contains(text))
  })
}

test "each change of owner is in the history that the master sees" with scenarios, test_tabs {
  play(() => {
    master = stripping(signed_in("master"))
    kofi = master.beside(joined("kofi"))
    stripping(master.client, "AS 77-21").note_owner(efua)
    master.note_owner(efua)
    master.note_owner(efua)
    master.note_owner(Owner { ..efua, phone: "" })
    kofi.correct("Battery", it => { it.tray = "C" })
    master.note_owner(Owner { name: "Yaw" })

    (office, bench) = (master.open_tab(), kofi.open_tab())
    office.click("History")
    lines = office.texts(css(".history p"))
    expect lines.size == 10
    expect lines[..5] == [
      "Master changed the owner's name",
      "kofi corrected Battery: moved from tray SHELF to C",
      "Master changed the owner's phone number",
      "Master changed the owner's name and phone number",
      "Master took off Head gasket, into tray 10 with 0 bolts",
    ]

    bench.click("History")
    expect bench.texts(css(".history p")) == [copy lines[1]] + lines[4..]
  })
}

test "a change of owner between two pages of the history is shown once" with scenarios {
  play(() => {
    master = stripping(signed_in("master"))
    master.note_owner(efua)
    for number in 1..=50 { master.record("Clip {number}", "A", 0, []) }
    newer = master.client.send(Server.history.of_car(master.car_id, none))
    older = master.client.send(Server.history.of_car(master.car_id, newer.next))
    expect newer.lines.size == 50 and older.lines.size == 7
    expect older.lines[0].text == "changed the owner's name and phone number"
  })
}

test "a closed job keeps its owner until the master reopens it" with scenarios {
  play(() => {
    master = stripping(signed_in("master"))
    master.note_owner(efua)
    master.abandon()
    expect master.note_owner(Owner { name: "Yaw" }) fails e
      and e.message.contains("This job is closed")
    expect master.sheet().owner == efua

    master.reopen()
    master.note_owner(Owner { name: "Yaw" })
    expect master.sheet().owner == Owner { name: "Yaw" }
  })
}

// `two_worlds` makes up most calls by itself. It can't be sure to find arguments for these.
fn try_hard_calls(kofi: Worker) {
  seen = kofi.seen_car()
  for outsider in [copy kofi.client, anonymous()] {
    _ = outsider.post_call(Server.account.join(efua.name, "efua@example.com", "a-password", none))
    _ = outsider.post_call(Server.closing.sign_off(seen))
    _ = outsider.post_call(Server.closing.reopen(seen))
    _ = outsider.post_call(Server.loose_bolts.account_for(kofi.car_id, "1", "Spare"))
    _ = outsider.post_call(Server.photos.set(kofi.car_id, 1, none, as_picture(tiny_png())))
    try_tray_calls(outsider, kofi)
  }
}

fn note_owner_secretly(edit worlds: two_worlds.Worlds, master: Worker, kofi: Worker) {
  _ = worlds.secretly(
    owner: master.client,
    outsiders: [kofi.client, anonymous()],
    () => master.client.post_call(Server.owners.update(master.car_id, Edit.of(Owner {}, efua))),
  )
}

test "nothing that an apprentice reads or does tells him who owns a car" with scenarios {
  set_time_limit(5m)
  two_worlds.run(play, worlds => {
    master = stripping(signed_in("master"))
    kofi = master.beside(joined("kofi"))
    note_owner_secretly(edit worlds, master, kofi)
    kofi.correct("Battery", it => { it.tray = "C" })
    try_hard_calls(kofi)
  })
}

test "nor does it when the car is ready to sign off, or after that" with scenarios {
  set_time_limit(5m)
  two_worlds.run(play, worlds => {
    master = booked_in(signed_in("master"))
    kofi = master.beside(joined("kofi"))
    master.record("Battery", "A", 2, [])
    master.finish_teardown()
    master.refit("Battery", 2)
    note_owner_secretly(edit worlds, master, kofi)
    try_hard_calls(kofi)
    master.sign_off()
    try_hard_calls(kofi)
  })
}
