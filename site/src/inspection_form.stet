// The master's verdict on a piece that awaits inspection.
import calls { Seen }
import icons { Icon }
import widgets/toasts
import ../../src/access { PieceRef }
import ../../src/inspections
import ../../src/worksheet { ShownPiece }
import ./layout { Field }

pub view InspectionForm(piece: ShownPiece, edit is_refusing: Bool, on.done) {
  live decision = calls.deciding_on(piece.ref)

  if @is_refusing {
    <SendBack
      seen={@decision.seen}
      on.cancel={@is_refusing = false}
      on.done={
        @is_refusing = false
        on.done()
      }
    />
  } else {
    <div class="work stack">
      <p>"It's on with all its bolts, and nothing can cover it until you pass it."</p>
      <div class="pair">
        <button on.click={@is_refusing = true}>"Send it back"</button>
        <button
          class="primary"
          on.click={
            await Server.inspections.pass(@decision.seen)
            toasts.show("{piece.details.name} has passed.", kind: :success)
            await on.done()
          }
        >
          <Icon name={icons.check}/>"Pass it"
        </button>
      </div>
    </div>
  }
}

view SendBack(seen: Seen<PieceRef>, on.cancel, on.done) {
  <form
    class="work"
    on.submit={
      await Server.inspections.send_back(seen, form)
      on.done()
    }
  >
    <Field label="What has to be put right?" name="remark" required autofocus autocomplete="off"/>
    <p class="muted">"It goes back to its tray, to be refitted and shown to you again."</p>
    <footer>
      <button type="button" on.click={on.cancel()}>"Cancel"</button>
      <button class="danger">"Send back"</button>
    </footer>
  </form>
}
