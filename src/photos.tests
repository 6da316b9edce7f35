import codec
import test_tabs { css }
import server/scenarios { anonymous }
import ./account { joined }
import ./helpers { Worker, stripping }
import ./main { play }

pub fn tiny_png() -> List<u8> {
  encoded = "iVBORw0KGgoAAAANSUhEUgAAAAEAAAABCAYAAAAfFcSJAAAADUlEQVR42mNk+M9QDwADhgGAWjR9awAAAABJRU5ErkJggg=="
  codec.from_base64(encoded) else panic("that's base64")
}

pub fn as_picture(bytes: List<u8>) -> calls.Upload<12_000_000> {
  calls.Upload { client_file_name: "a.png", client_content_type: "image/png", bytes }
}

pub fn photograph(worker: Worker, name: Str, bytes: List<u8> = tiny_png()) {
  worker.client.send(Server.photos.set(worker.car_id, worker.piece(name).number, as_picture(bytes)))
}

test "an apprentice adds a photo, which only people in the yard can fetch"
    with scenarios, test_tabs {
  play(() => {
    kofi = stripping(joined("kofi"))
    tab = kofi.open_tab()
    tab.click("Manifold")
    tab.add_file("a.png", "image/png", tiny_png())
    tab.drop_files(css(".drop-zone"), ["a.png"])
    address = tab.attribute(css("dialog img"), "src") else ""
    expect address.starts_with("/photos/{kofi.car_id}/3")
    expect joined("ama").get(address).status() == 200
    expect anonymous().get(address).status() == 401
  })
}

test "a file that isn't a photo is refused, and a deleted piece's photo goes with it"
    with scenarios {
  play(() => {
    kofi = stripping(joined("kofi"))
    expect photograph(kofi, "Battery", concat(["<script>"])) fails e
      and e.message == "That file isn't a photo."
    photograph(kofi, "Battery")
    kofi.delete("Battery")
    expect kofi.client.get("/photos/{kofi.car_id}/1").status() == 404
  })
}
