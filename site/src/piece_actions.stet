// The buttons at the foot of a piece's dialog.
import calls
import icons { Icon }
import router
import widgets/dialog
import ../../src/inspections
import ../../src/pieces
import ../../src/reassembly
import ../../src/worksheet { ShownPiece, Worksheet }
import ./piece_parts

pub view PieceActions(car: Worksheet, piece: ShownPiece, on.correct, on.delete) {
  live decision = calls.deciding_on(piece.ref)
  live is_covered = piece_parts.over(car, piece).any(cover => cover.bolts_in is not none)

  fn take_off() {
    question = "Take {piece.details.name} off again?"
    detail = "It goes back in tray {piece.details.tray}, with its bolts."
    if await dialog.confirm(question, detail: detail, accept: "Take it off") {
      await Server.reassembly.take_off(@decision.seen)
    }
  }

  fn delete() {
    question = "Delete {piece.details.name}?"
    detail = "Do this only if it was recorded by mistake."
    if await dialog.confirm(question, detail: detail, accept: "Delete it", is_destructive: true) {
      address = router.url
      await Server.pieces.delete(@decision.seen)

      // The dialog goes with its piece, so the plain call of late_saves.stet would do nothing, and
      // leave the piece in the address. Only the address says if something else is open by now.
      if router.url == address { await on.delete() }
    }
  }

  <div class="row actions">
    if car.viewer_is_master and piece.inspection is :not_wanted and not @is_covered {
      <button on.click={await Server.inspections.mark(@decision.seen)}>
        <Icon name={icons.eye}/>"Mark for inspection"
      </button>
    }
    if car.viewer_is_master and piece.inspection is :awaited {
      <button on.click={await Server.inspections.call_off(@decision.seen)}>
        <Icon name={icons.eye_off}/>"Call off the inspection"
      </button>
    }
    if piece.bolts_in is not none and not @is_covered {
      <button on.click={await take_off()}><Icon name={icons.undo_2}/>"Take off again"</button>
    }
    if piece.status is :awaits_part {
      <button class="primary" on.click={await Server.pieces.set_awaits_part(@decision.seen, false)}>
        <Icon name={icons.package_check}/>"The part is here"
      </button>
    } else if piece.bolts_in is none {
      <button on.click={await Server.pieces.set_awaits_part(@decision.seen, true)}>
        <Icon name={icons.truck}/>"Needs a new part"
      </button>
    }
    <button class="ghost" on.click={on.correct()}><Icon name={icons.pencil}/>"Edit"</button>
    if piece.may_delete {
      <button class="ghost" on.click={await delete()}><Icon name={icons.trash}/>"Delete"</button>
    }
  </div>
}
