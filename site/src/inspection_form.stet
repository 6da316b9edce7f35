// The master's verdict on a piece that awaits inspection.
import calls { Seen }
import icons { Icon }
import widgets/toasts
import ../../src/access { PieceRef }
import ../../src/inspections
import ../../src/worksheet { ShownPiece, Worksheet }
import ./late_saves { inner_form, inner_forms }
import ./layout { Field }

// A pass takes its own button away, so it's saved here.
pub view Inspecting(car: Worksheet, piece: ShownPiece, forms: inner_forms, on.saved) {
  live sending_back = inner_form(forms)
  live is_offered = car.stage is :reassembly and piece.status is :awaits_inspection

  fn pass(seen: Seen<PieceRef>) {
    await Server.inspections.pass(seen)
    on.saved()
  }

  if car.viewer_is_master and (@is_offered or @sending_back.is_open) {
    <Verdict
      piece={piece}
      sending_back={@sending_back}
      on.pass={await pass(value)}
      on.sent_back={on.saved()}
    />
  }
}

view Verdict(piece: ShownPiece, sending_back: inner_form, on.pass: Seen<PieceRef>, on.sent_back) {
  live decision = calls.deciding_on(piece.ref)

  if sending_back.is_open {
    <SendBackForm
      seen={@decision.seen}
      on.cancel={sending_back.close()}
      on.saved={
        sending_back.close()
        on.sent_back()
      }
    />
  } else {
    <div class="work stack">
      <p>"It's on with all its bolts, and nothing can cover it until you pass it."</p>
      <div class="pair">
        <button on.click={sending_back.open()}>"Send it back"</button>
        <button
          class="primary"
          on.click={
            await on.pass(@decision.seen)
            toasts.show("{piece.details.name} has passed.", kind: :success)
          }
        >
          <Icon name={icons.check}/>"Pass it"
        </button>
      </div>
    </div>
  }
}

view SendBackForm(seen: Seen<PieceRef>, on.cancel, on.saved) {
  <form
    class="work"
    on.submit={
      await Server.inspections.send_back(seen, form)
      on.saved()
    }
  >
    <Field label="What has to be put right?" name="remark" required autofocus autocomplete="off"/>
    <p class="muted">"It goes back to its tray, to be refitted and shown to you again."</p>
    <footer>
      <button type="button" on.click={on.cancel()}>"Cancel"</button>
      <button class="danger">"Send back"</button>
    </footer>
  </form>
}
