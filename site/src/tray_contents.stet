// How a tray's contents are worded, wherever the tray is shown.
import ../../src/shown_trays { ShownTray, TrayPiece }
import ./words

pub fn is_in_tray(piece: TrayPiece) -> Bool { not piece.is_on and not piece.missing.piece }

// Gives "2 pieces, 19 bolts". A piece that's back on, or missing, may have left bolts behind.
pub fn contents(pieces: [TrayPiece]) -> Text {
  piece_count = pieces.count(piece => is_in_tray(piece))
  bolt_count = pieces.sum(piece => piece.bolts_in_tray)
  bolts = words.bolts(bolt_count).lower_ascii()
  if piece_count > 0 { return "{piece_count.with_noun("piece", "pieces")}, {bolts}" }
  if bolt_count > 0 { bolts } else { "Empty" }
}

pub view MissingFromTray(tray: ShownTray) {
  for piece in tray.pieces {
    text = words.missing(piece.missing) else continue
    <p class="danger missing-line">"{piece.name}: {text.lower_ascii()}"</p>
  }
}
