import test_tabs { css }
import server/scenarios { anonymous }
import ./account { joined }
import ./helpers { stripping, tiny_png }
import ./main { play }

test "an apprentice adds a photo, which only people in the yard can fetch"
    with scenarios, test_tabs {
  play(() => {
    kofi = stripping(joined("kofi"))
    tab = kofi.open_tab()
    tab.click("Manifold")
    tab.add_file("a.png", "image/png", tiny_png())
    tab.drop_files(css(".drop-zone"), ["a.png"])
    address = tab.attribute(css("dialog img"), "src") else ""
    expect address.starts_with("/photos/{kofi.car_id}/3")
    expect joined("ama").get(address).status() == 200
    expect anonymous().get(address).status() == 401
  })
}

test "a file that isn't a photo is refused, and a deleted piece's photo goes with it"
    with scenarios {
  play(() => {
    kofi = stripping(joined("kofi"))
    expect kofi.photograph("Battery", concat(["<script>"])) fails e
      and e.message == "That file isn't a photo."
    kofi.photograph("Battery")
    kofi.delete("Battery")
    expect kofi.client.get("/photos/{kofi.car_id}/1").status() == 404
  })
}

test "a slow upload doesn't erase a photo that was added meanwhile" with scenarios, test_tabs {
  play(() => {
    kofi = stripping(joined("kofi"))
    ama = kofi.beside(joined("ama"))
    tab = kofi.open_tab()
    tab.click("Manifold")
    tab.add_file("a.png", "image/png", tiny_png())
    tab.set_network(:late_request(5s))
    tab.drop_files(css(".drop-zone"), ["a.png"])
    ama.photograph("Manifold")
    hers = ama.piece("Manifold").photo_id
    test_tabs.wait(20s)
    expect ama.piece("Manifold").photo_id == hers
    expect tab.has_text(css(".uploads"), "Another photo of Manifold arrived first")

    tab.set_network(:ok)
    tab.drop_files(css(".drop-zone"), ["a.png"])
    expect scenarios.becomes_true(20s, () => ama.piece("Manifold").photo_id != hers)
  })
}
