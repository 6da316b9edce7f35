import test_tabs { css }
import server/scenarios
import ./account { joined }
import ./helpers { rebuilding, stripping }
import ./main { play }

test "the history says who did what, for the car and for each piece" with scenarios, test_tabs {
  play(() => {
    kofi = rebuilding(joined("kofi"))
    ama = kofi.beside(joined("ama"))
    _ = stripping(ama.client, "AS 77-21")
    ama.refit("Battery", 1)
    ama.refit("Head gasket", 0)
    kofi.refit("Battery", 2)
    kofi.correct("Battery", it => { it.tray = "C" })

    tab = kofi.open_tab()
    tab.click("Battery")
    expect tab.texts(css("dialog .history p")) == [
      "kofi took off Battery, into tray SHELF with 2 bolts",
      "ama refitted Battery: 1 of 2 bolts in",
      "kofi put more bolts in Battery: 2 of 2 bolts in",
      "kofi corrected Battery: moved from tray SHELF to C",
    ]

    tab.click("Close")
    tab.click("History")
    lines = tab.texts(css(".history p"))
    expect lines.size == 11 and lines[2] == "ama refitted Head gasket"
    expect lines[4] == "kofi finished the teardown" and lines[10] == "kofi booked the car in"
  })
}

test "older lines start where the newer ones end" with scenarios, test_tabs {
  play(() => {
    kofi = stripping(joined("kofi"))
    for number in 1..=46 { kofi.record("Clip {number}", "A", 0, []) }
    tab = kofi.open_tab()
    tab.click("History")
    expect tab.count(css(".history p")) == 50
    tab.click("Older")
    expect tab.texts(css(".history p"))
      == ["kofi took off Battery, into tray SHELF with 2 bolts", "kofi booked the car in"]
  })
}
