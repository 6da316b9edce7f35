// What's done to a car now and then.
import calls
import icons { Icon }
import widgets/dialog
import widgets/menus { Menu, MenuItem }
import ../../src/closing
import ../../src/worksheet { Worksheet }
import ./car_editors { CarEditor, OwnerEditor }

type Editor = car | owner

pub view CarMenu(car: Worksheet) {
  live decision = calls.deciding_on(car.ref)
  var editor: Editor? = none

  fn abandon() {
    question = "Close this job unfinished?"
    detail = "Do this if the car has left in pieces, or was booked in by mistake."
    if await dialog.confirm(question, detail: detail, accept: "Close it", is_destructive: true) {
      await Server.closing.abandon(@decision.seen)
    }
  }

  if car.closed_at is none {
    <Menu class="icon" aria-label="More">
      view label() { <Icon name={icons.ellipsis}/> }
      <MenuItem on.click={@editor = :car}>"Change the plate, model or job"</MenuItem>
      if car.viewer_is_master {
        <MenuItem on.click={@editor = :owner}>"Owner's name and phone"</MenuItem>
        <MenuItem on.click={await abandon()}>"Close unfinished"</MenuItem>
      }
    </Menu>
  }
  if @editor == :car { <CarEditor car={car} on.close={@editor = none}/> }
  if @editor == :owner and car.owner is some(owner) {
    <OwnerEditor car_id={car.id} owner={owner} on.close={@editor = none}/>
  }
}
