// The master's form for settling what's missing of a piece.
import calls { Seen }
import icons { Icon }
import widgets/toasts
import ../../src/access { MissingRef }
import ../../src/settling
import ../../src/worksheet { ShownPiece }
import ./layout { Field, FormButtons }

pub view SettleForm(piece: ShownPiece, edit is_open: Bool, on.done) {
  live decision = calls.deciding_on(piece.missing_ref)

  if @is_open {
    <Settlement
      piece={piece}
      seen={@decision.seen}
      on.cancel={@is_open = false}
      on.done={
        @is_open = false
        on.done()
      }
    />
  } else {
    <button on.click={@is_open = true}>
      <Icon name={icons.search_check}/>"Settle what's missing"
    </button>
  }
}

view Settlement(piece: ShownPiece, seen: Seen<MissingRef>, on.cancel, on.done) {
  <form
    class="work"
    on.submit={
      await Server.settling.settle(seen, form)
      toasts.show("What you settled is in tray {piece.details.tray} again.", kind: :success)
      on.done()
    }
  >
    if piece.missing.piece {
      <label>
        <input type="checkbox" name="piece" checked={piece.missing.bolts == 0}/>
        "Settle the piece itself"
      </label>
    }
    if piece.missing.bolts > 0 {
      <Field label="Bolts to settle" name="bolts" inputmode="numeric" required autocomplete="off"/>
    }
    <Field label="Why?" name="remark" placeholder="Bought one" required autocomplete="off"/>
    <FormButtons submit="Settle" on.cancel={on.cancel()}/>
  </form>
}
