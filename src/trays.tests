import test_tabs { BrowserTab, css, role }
import server/scenarios
import ./helpers { head_job, practicing, refusal_at }
import ./main { play }

// ## Places

fn type_place(tab: BrowserTab, tray: Str, place: Str) {
  tab.click("Place of tray {tray}")
  tab.type("Where is it kept?", place)
  tab.click("Save")
}

test "a tray's place shows on its card, in the trays to fetch and with its pieces"
    with scenarios, test_tabs {
  play(() => {
    (kofi, _) = practicing()
    tab = kofi.open_tab()
    tab.click(role(:tab, "Trays"))
    type_place(tab, "E", "Store, top shelf")
    type_place(tab, "C", "Bench 2")
    type_place(tab, "A", "é".repeat(41))
    expect refusal_at(tab, "Where is it kept?") == "Say where, in up to 40 characters."
    tab.type("Where is it kept?", "é".repeat(40))
    tab.click("Save")
    expect tab.texts(css(".tray-card .place")) == ["é".repeat(40), "Bench 2", "Store, top shelf"]

    tab.click(role(:tab, "Put back"))
    expect tab.texts(css("#fetch b")) == ["Tray E"]
    expect tab.texts(css("#fetch .place")) == ["Store, top shelf"]
    tab.click("Alternator")
    expect tab.texts(css("dialog .place")) == ["Bench 2"]
    expect head_job(kofi.client).tray("E").place == ""
  })
}

test "each change of place is in the history, and a blank clears it" with scenarios {
  play(() => {
    (kofi, _) = practicing()
    for place in ["Office", "Office", "Bench 2", each("", " ", "\u{200b}"), ""] {
      kofi.set_place("G", place)
    }

    expect kofi.tray("G").place == ""
    expect kofi.history() == [
      "kofi cleared the place of tray G, which was “Bench 2”",
      "kofi moved tray G from “Office” to “Bench 2”",
      "kofi put tray G at “Office”",
      "Master added this engine to practice on",
    ]
  })
}

test "a late change of place doesn't undo another" with scenarios {
  play(() => {
    (kofi, master) = practicing()
    late = Server.trays.set_place(kofi.car_id, "G", Edit.of("", "Office"))
    master.set_place("G", "Bench 2")
    expect kofi.client.send(late) fails e and e.code == "changed_elsewhere"
  })
}

test "a tray forgets its place once no piece is recorded in it" with scenarios {
  play(() => {
    (kofi, _) = practicing()
    kofi.set_place("G", "Office")
    kofi.correct("Battery", it => { it.tray = "A" })
    placing = Server.trays.set_place(kofi.car_id, "G", Edit.of("", "Office"))
    expect kofi.client.send(placing) fails e and e.kind is :not_found
    kofi.correct("Battery", it => { it.tray = "G" })
    expect kofi.tray("G").place == ""

    other = head_job(kofi.client)
    other.set_place("E", "Office")
    other.delete("Head gasket")
    other.record("Head gasket", "E", 0, [1])
    expect other.tray("E").place == ""
  })
}

test "a tray keeps its place while any piece is recorded in it, even one that's on" with scenarios {
  play(() => {
    (kofi, _) = practicing()
    kofi.set_place("E", "Office")
    kofi.refit("Water pump", 3)
    kofi.correct("Head gasket", it => { it.tray = "A" })
    expect kofi.tray("E").place == "Office" and kofi.tray("A").place == ""
  })
}
