// The record that each tray has while pieces are stored in it: its place, its last check and its
// revision.
part of teardown

pub fn Teardown.tray(self, name: Str) -> TrayRecord {
  if not @has_tray(name) {
    fail calls.not_found("No piece is recorded in tray {name} now.")
  }

  @trays.get(name) else TrayRecord {}
}

fn Teardown.has_tray(self, name: Str) -> Bool {
  @pieces.any((_, piece) => piece.details.tray == name)
}

pub fn Teardown.set_tray_place(edit self, tray: Str, place: TrayPlace) {
  @trays[tray] = TrayRecord { ..@tray(tray), place }
}

fn Teardown.set_last_check(edit self, tray: Str, last_check: LastCheck) {
  @trays[tray] = TrayRecord { ..@tray(tray), last_check }
}

// A piece has been recorded or changed. If a check would notice, any that's under way in the
// piece's tray, or in the one that it has left, is out of date.
fn Teardown.revise_trays(edit self, earlier: Piece?, piece: Piece) {
  if earlier is some(was) {
    if is_checked_alike(was, piece) { return }
    if was.details.tray != piece.details.tray { @revise_tray(was.details.tray) }
  }

  @revise_tray(piece.details.tray)
}

// Whether a check should find the same of both, in the same tray.
fn is_checked_alike(a: Piece, b: Piece) -> Bool {
  a.details.tray == b.details.tray
    and a.details.bolts == b.details.bolts
    and a.bolts_in == b.bolts_in
    and a.awaits_part == b.awaits_part
    and a.missing == b.missing
}

// Gives a tray a new revision, or forgets it if no piece is recorded in it any longer.
fn Teardown.revise_tray(edit self, tray: Str) {
  if @has_tray(tray) {
    @last_tray_revision += 1
    @trays.get_or_insert(tray, TrayRecord {}).revision = @last_tray_revision
  } else {
    @trays.swap_remove(tray)
  }
}
