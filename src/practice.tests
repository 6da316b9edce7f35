import test_tabs { css }
import server/scenarios
import ./account { joined, signed_in }
import ./main { play }

test "the master adds an engine to practice on, and an apprentice can't" with scenarios, test_tabs {
  play(() => {
    kofi = joined("kofi")
    expect not kofi.open_tab("/").is_visible("Add a practice engine")
    expect kofi.send(Server.practice.add_engine()) fails e and e.kind is :forbidden

    master = signed_in("master")
    tab = master.open_tab("/")
    tab.click("Add a practice engine")
    expect tab.texts(css(".figures dd")) == ["0 of 15", "0 of 69", "0"]
    expect tab.texts(css("#ready strong")) == ["Head gasket", "Water pump"]
    expect master.send(Server.practice.add_engine()) fails e
      and e.message.contains("already has an open job")
  })
}
