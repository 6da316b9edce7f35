// The record of each tray, while pieces are stored in it.
part of teardown

pub fn Teardown.tray(self, name: Str) -> TrayRecord {
  if not @has_tray(name) {
    fail calls.not_found("No piece is recorded in tray {name} now.")
  }

  @trays.get(name) else TrayRecord {}
}

fn Teardown.has_tray(self, name: Str) -> Bool {
  @pieces.any((_, piece) => piece.details.tray == name)
}

// Whether a check should find the same of both, in the same tray.
fn is_checked_alike(a: Piece, b: Piece) -> Bool {
  a.details.tray == b.details.tray
    and a.details.bolts == b.details.bolts
    and a.bolts_in == b.bolts_in
    and a.awaits_part == b.awaits_part
    and a.missing == b.missing
}

// A tray that no piece is recorded in any longer is forgotten.
fn Teardown.note_change_in(edit self, tray: Str) {
  if @has_tray(tray) {
    @last_tray_revision += 1
    @trays.get_or_insert(tray, TrayRecord {}).revision = @last_tray_revision
  } else {
    @trays.swap_remove(tray)
  }
}
