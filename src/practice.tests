import test_tabs { css, open_tab, role }
import server/scenarios
import ./account { joined, sign_in_by_form, signed_in }
import ./helpers { click_each }
import ./main { play }

test "the master adds an engine to practice on, and an apprentice can't" with scenarios, test_tabs {
  play(() => {
    kofi = joined("kofi")
    expect not kofi.open_tab("/").is_visible("Add a practice engine")
    expect kofi.send(Server.practice.add_engine()) fails e and e.kind is :forbidden

    master = signed_in("master")
    tab = master.open_tab("/")
    tab.click("Add a practice engine")
    expect tab.texts(css(".figures dd")) == ["0 of 15", "0 of 69", "0"]
    expect tab.texts(css("#ready strong")) == ["Head gasket", "Water pump"]
    expect master.send(Server.practice.add_engine()) fails e
      and e.message.contains("already has an open job")
    tab.click("Yard")
    expect tab.is_visible("Book in a car") and not tab.is_visible("Add a practice engine")
  })
}

// README.md's first example has these steps, so change the two together.
test "the master signs in, refits the practice engine's gasket, passes it and covers it"
    with scenarios, test_tabs {
  play(() => {
    tab = open_tab("/")
    sign_in_by_form(tab, "master", "a-password")
    tab.click("Add a practice engine")
    expect tab.texts(css("#ready strong")) == ["Head gasket", "Water pump"]
    expect tab.texts(css("#fetch b")) == ["Tray E"]

    click_each(tab, ["Head gasket", role(:button, "Refit")])
    expect tab.texts(css("#inspect :is(strong, small)"))
      == ["Head gasket", "Holding up Cylinder head"]

    click_each(tab, ["Head gasket", "Pass it"])
    expect tab.texts(css("#ready strong")) == ["Cylinder head", "Water pump"]
    expect tab.texts(css("#fetch b")) == ["Tray E", "Tray F"]

    click_each(tab, ["Cylinder head", "Bolt 9", "Refit with 1 bolt left over"])
    expect tab.texts(css(".figures dd")) == ["2 of 15", "9 of 69", "1"]
    expect tab.texts(css("#ready strong")) == ["Water pump"]
  })
}
