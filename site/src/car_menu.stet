// What's done to a car now and then.
import calls
import icons { Icon }
import widgets/dialog
import widgets/menus
import ../../src/closing
import ../../src/worksheet { Worksheet }

pub view CarMenu(car: Worksheet) {
  live decision = calls.deciding_on(car.ref)

  fn abandon() {
    question = "Close this job unfinished?"
    detail =
      "Do this if the car has left in pieces, or was booked in by mistake. Its record is kept."
    if await dialog.confirm(question, detail: detail, accept: "Close it", is_destructive: true) {
      await Server.closing.abandon(@decision.seen)
    }
  }

  <menus.Menu class="icon" aria-label="More">
    view label() { <Icon name={icons.ellipsis}/> }
    if car.is_master {
      <menus.MenuItem on.click={await abandon()}>"Close unfinished"</menus.MenuItem>
    }
  </menus.Menu>
}
