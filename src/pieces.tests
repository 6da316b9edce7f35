import test_tabs { BrowserTab, css }
import server/scenarios
import ./account { joined }
import ./cars { corolla }
import ./main { play }
import ./worksheet

fn record_by_form(tab: BrowserTab, name: Str, bolts: Str) {
  tab.type("Piece", name)
  tab.type("Bolts", bolts)
  tab.click("Record piece")
}

test "an apprentice records pieces, and the form stays on the same tray" with scenarios, test_tabs {
  play(() => {
    kofi = joined("kofi")
    tab = kofi.open_tab("/cars/{kofi.send(Server.cars.book_in(corolla()))}")
    expect tab.is_visible("Nothing has come off yet")
    tab.type("Tray", " a")
    record_by_form(tab, "Rocker cover", "6")
    tab.type("What had to come off first?", "rock")
    tab.click(test_tabs.role(:option, "1. Rocker cover"))
    record_by_form(tab, "Camshaft", "10")
    record_by_form(tab, "Dipstick", "0")

    expect tab.texts(css(".piece-row strong")) == ["Dipstick", "Camshaft", "Rocker cover"]
    expect tab.texts(css(".piece-row small"))
      == ["No bolts", "10 bolts · was under Rocker cover", "6 bolts"]
    expect tab.texts(css(".piece-row .tray")) == ["Tray A", "Tray A", "Tray A"]
  })
}

test "a wrong count is explained, and what was typed stays" with scenarios, test_tabs {
  play(() => {
    kofi = joined("kofi")
    tab = kofi.open_tab("/cars/{kofi.send(Server.cars.book_in(corolla()))}")
    tab.type("Tray", "A")
    record_by_form(tab, "Sump", each("100", "-1"))
    expect tab.is_visible("Enter a number of bolts from 0 to 99.") and tab.value("Piece") == "Sump"
  })
}

test "a piece is recorded once, whatever the network does" with scenarios, test_tabs {
  play(() => {
    kofi = joined("kofi")
    id = kofi.send(Server.cars.book_in(corolla()))
    tab = kofi.open_tab("/cars/{id}")
    tab.type("Tray", "A")
    tab.set_network(each(:lost_request(1), :lost_reply(1), :repeat(5s)))
    record_by_form(tab, "Sump", "14")
    test_tabs.wait(45s)
    expect kofi.send(Server.worksheet.of_car(id)).pieces.size == 1 and tab.value("Piece") == ""
  })
}
