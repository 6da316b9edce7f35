// The master's form for settling what's missing of a piece.
import calls { Seen }
import icons { Icon }
import widgets/toasts
import ../../src/access { MissingRef }
import ../../src/settling
import ../../src/worksheet { ShownPiece, Worksheet }
import ./late_saves { inner_form, inner_forms }
import ./layout { Field, FormButtons }

pub view Settling(car: Worksheet, piece: ShownPiece, forms: inner_forms, on.saved) {
  live settle_form = inner_form(forms)
  live is_offered = car.closed_at is none and not piece.missing.is_nothing()

  if @is_offered or @settle_form.is_open {
    if car.viewer_is_master {
      <Settlement piece={piece} settle_form={@settle_form} on.saved={on.saved()}/>
    } else {
      <p class="muted">"Only the master can settle what's missing, even if it has turned up."</p>
    }
  }
}

view Settlement(piece: ShownPiece, settle_form: inner_form, on.saved) {
  live decision = calls.deciding_on(piece.missing_ref)

  if settle_form.is_open {
    <SettleForm
      piece={piece}
      seen={@decision.seen}
      on.cancel={settle_form.close()}
      on.saved={
        settle_form.close()
        on.saved()
      }
    />
  } else {
    <button on.click={settle_form.open()}>
      <Icon name={icons.search_check}/>"Settle what's missing"
    </button>
  }
}

view SettleForm(piece: ShownPiece, seen: Seen<MissingRef>, on.cancel, on.saved) {
  <form
    class="work"
    on.submit={
      await Server.settling.settle(seen, form)
      toasts.show("What you settled is in tray {piece.details.tray} again.", kind: :success)
      on.saved()
    }
  >
    if piece.missing.piece {
      <label>
        <input type="checkbox" name="piece" checked={piece.missing.bolts == 0}/>
        "Settle the piece itself"
      </label>
    }
    if piece.missing.bolts > 0 {
      <Field label="Bolts to settle" name="bolts" inputmode="numeric" required autocomplete="off"/>
    }
    <Field label="Why?" name="remark" placeholder="Bought one" required autocomplete="off"/>
    <FormButtons submit="Settle" on.cancel={on.cancel()}/>
  </form>
}
