// A plain model of a car's pieces, written from the yard's rules. It calls none of the real code,
// so that one slip can't be in both.
import ./progress { Status, Tally }

pub type Small = Int where 0 <= it <= 3

// A piece's place in the model, which is its number less one. A test starts with five pieces.
pub type Slot = Int where 0 <= it <= 5

// Bit i of `over` says whether the i-th piece had to come off before this one.
pub data Drawn { bolts: Small, over: u8 }

// Pieces are recorded in tray 0, and can be moved to tray 1.
pub type TrayNumber = Int where 0 <= it <= 1

// What a checker sees of a piece. A check has three, which the pieces take in turn.
pub data Sighting { bolts: Small, is_there: Bool }

pub type Work =
  | refit(Small)
  | refit_fully
  | take_off
  | mark
  | call_off
  | pass
  | send_back
  | await_part(Bool)
  | recount(Small)
  | put_under(Slot)
  | take_from_under(Slot)
  | delete
  | move_to(TrayNumber)
  | settle(piece: Bool, bolts: Small)

// A number stands for each name, however it's spelled. `bolts_in` is -1 while the piece is in its
// tray.
pub data Plain {
  name: Int,
  bolts: Int,
  over: List<Int>,
  bolts_in: Int = -1,
  is_marked: Bool = false,
  is_passed: Bool = false,
  awaits_part: Bool = false,
  is_deleted: Bool = false,
  tray: Int = 0,
  is_lost: Bool = false,
  bolts_lost: Int = 0,
}

pub data Model { pieces: List<Plain> = [] }

fn Plain.may_be_covered(self) -> Bool { @bolts_in == @bolts and (@is_passed or not @is_marked) }

pub fn Plain.has_loss(self) -> Bool { @is_lost or @bolts_lost > 0 }

pub fn Plain.bolts_not_in(self) -> Int { @bolts - max(@bolts_in, 0) }

pub fn Plain.is_asked_after(self) -> Bool { @bolts_in < 0 and not @awaits_part }

pub fn Model.has_tray(self, tray: Int) -> Bool { @slots().any(at => @pieces[at].tray == tray) }

pub fn Model.to_count(self, tray: Int) -> List<Int> {
  @slots().filter(at => @pieces[at].tray == tray and @pieces[at].bolts_in < @pieces[at].bolts)
}

pub fn Model.slots(self) -> List<Int> {
  List.filled_by(@pieces.size, at => at).filter(at => not @pieces[at].is_deleted)
}

pub fn Model.under(self, at: Int) -> List<Int> { @slots().filter(i => @pieces[i].over.has(at)) }

// Looks all the way down, where the real code only looks one piece down.
fn Model.is_clear_below(self, at: Int) -> Bool {
  @under(at).all(i => @pieces[i].may_be_covered() and @is_clear_below(i))
}

fn Model.is_at_or_below(self, low: Int, high: Int) -> Bool {
  low == high or @under(high).any(i => @is_at_or_below(low, i))
}

// ## What can be done

// The model is slow, so tests stop recording here. test/largest_car.py has a car of 400 pieces.
pub fn Model.is_full(self) -> Bool { @pieces.size >= 12 }

fn Model.has_name(self, name: Int) -> Bool { @slots().any(at => @pieces[at].name == name) }

// Returns the piece as it would be recorded, with the first name that's free, and under those of
// the drawn pieces that are there.
pub fn Model.new_piece(self, drawn: Drawn) -> Plain {
  var name = 0
  while @has_name(name) { name += 1 }
  over = @slots().filter(i => i < 8 and ((drawn.over >> i) & 1) == 1)
  Plain { name, bolts: drawn.bolts, over }
}

// This, `rename` and `work_on` return whether it's allowed, and do it if so.
pub fn Model.record(edit self, piece: Plain) -> Bool {
  if @has_name(piece.name) or piece.over.any(i => @pieces[i].bolts_in >= 0) { return false }
  @pieces.push(piece)
  true
}

pub fn Model.rename(edit self, at: Int, name: Int) -> Bool {
  if not @slots().has(at) or (name != @pieces[at].name and @has_name(name)) { return false }
  @pieces[at].name = name
  true
}

pub fn Model.work_on(edit self, at: Int, work: Work) -> Bool {
  if not @slots().has(at) { return false }
  piece = copy @pieces[at]
  is_on = piece.bolts_in >= 0
  is_in_sight = piece.over.all(i => @pieces[i].bolts_in < 0)
  is_waiting = piece.is_marked and not piece.is_passed
  may_go_on = @is_clear_below(at) and not piece.awaits_part and not piece.is_lost
  at_hand = piece.bolts - piece.bolts_lost
  (is_allowed, after) = match work {
    :refit(count) =>
      (may_go_on and piece.bolts_in < count <= at_hand, Plain { ..piece, bolts_in: count })
    :refit_fully => (
      may_go_on and piece.bolts_in < piece.bolts and not piece.has_loss(),
      Plain { ..piece, bolts_in: piece.bolts },
    )
    :take_off => (is_in_sight and is_on, Plain { ..piece, bolts_in: -1, is_passed: false })
    :mark => (is_in_sight and not piece.is_marked, Plain { ..piece, is_marked: true })
    :call_off => (is_waiting, Plain { ..piece, is_marked: false })
    :pass => (is_waiting and piece.bolts_in == piece.bolts, Plain { ..piece, is_passed: true })
    :send_back => (is_waiting and is_on, Plain { ..piece, bolts_in: -1 })
    :await_part(awaits_part) => (not is_on, Plain { ..piece, awaits_part })
    :recount(bolts) if bolts == piece.bolts => (true, copy piece)
    :recount(_) | :delete if piece.has_loss() => (false, copy piece)
    :recount(bolts) =>
      (is_in_sight and bolts >= piece.bolts_in, Plain { ..piece, bolts, is_passed: false })
    :put_under(cover) => {
      over = piece.over.filter(i => i != cover) + [Int(cover)]
      (@may_put_under(at, cover), Plain { ..piece, over })
    }
    :take_from_under(cover) => (true, Plain { ..piece, over: piece.over.filter(i => i != cover) })
    :delete => (not is_on and @under(at).is_empty(), Plain { ..piece, is_deleted: true })
    :move_to(tray) => (true, Plain { ..piece, tray })
    :settle(true, _) if not piece.is_lost => (false, copy piece)
    :settle(is_found, bolts) => (
      (is_found or bolts > 0) and bolts <= piece.bolts_lost,
      Plain {
        ..piece,
        is_lost: piece.is_lost and not is_found,
        bolts_lost: piece.bolts_lost - bolts,
      },
    )
  }

  if is_allowed { @pieces[at] = after }
  is_allowed
}

// Returns the extra bolts, or none if there's no such tray.
pub fn Model.check(edit self, tray: Int, seen: [Sighting; 3]) -> Int? {
  if not @has_tray(tray) { return none }
  var extra = 0
  for at in @to_count(tray) {
    edit piece = @pieces[at]
    sighting = seen[at % 3]
    if piece.is_asked_after() and not sighting.is_there { piece.is_lost = true }
    while sighting.bolts + piece.bolts_lost < piece.bolts_not_in() { piece.bolts_lost += 1 }
    if sighting.bolts > piece.bolts_not_in() { extra += sighting.bolts - piece.bolts_not_in() }
  }

  extra
}

fn Model.may_put_under(self, at: Int, cover: Int) -> Bool {
  @slots().has(cover)
    and not @is_at_or_below(cover, at)
    and (@pieces[cover].bolts_in < 0 or @pieces[at].may_be_covered())
}

// What brings the car nearer to whole. Random work alone would seldom get far.
pub fn Model.next_work(self) -> (Int, Work) {
  for at in @order() {
    piece = @pieces[at]
    if piece.has_loss() { return (at, :settle(piece.is_lost, Small(piece.bolts_lost))) }
    match @status(at) {
      :awaits_part => return (at, :await_part(false))
      :ready | :short_of_bolts => return (at, :refit_fully)
      :awaits_inspection => return (at, :pass)
      else => continue
    }
  }

  (0, :mark)
}

// ## What's shown

pub fn Model.status(self, at: Int) -> Status {
  piece = @pieces[at]
  if piece.bolts_in < 0 {
    if piece.awaits_part { return :awaits_part }
    if piece.is_lost { :missing } else if @is_clear_below(at) { :ready } else { :blocked }
  } else if piece.bolts_in < piece.bolts {
    if piece.bolts_not_in() == piece.bolts_lost { :bolts_missing } else { :short_of_bolts }
  } else if piece.may_be_covered() {
    :done
  } else {
    :awaits_inspection
  }
}

// At each turn, the last piece to come off, of those whose pieces underneath have had their turn.
pub fn Model.order(self) -> List<Int> {
  var placed = List<Int>()
  for _ in @slots() {
    free = @slots().filter(at => not placed.has(at) and @under(at).all(i => placed.has(i)))
    placed.push(free.last() else panic("the model has no loops"))
  }

  placed
}

pub fn Model.tally(self, loose_bolts: Int) -> Tally {
  pieces = @pieces.filter(piece => not piece.is_deleted)
  fitted = pieces.filter(piece => piece.bolts_in >= 0)
  Tally {
    pieces: pieces.size,
    pieces_on: fitted.size,
    bolts: pieces.sum(piece => piece.bolts),
    bolts_in: fitted.sum(piece => piece.bolts_in),
    bolts_left_over: fitted.sum(piece => piece.bolts_not_in() - piece.bolts_lost) + loose_bolts,
    ready: @slots().count(at => @status(at) is :ready),
    to_inspect: @slots().count(at => @status(at) is :awaits_inspection),
    parts_to_come: pieces.count(piece => piece.awaits_part),
    pieces_missing: pieces.count(piece => piece.is_lost),
    bolts_missing: pieces.sum(piece => piece.bolts_lost),
  }
}

pub fn Model.is_whole(self) -> Bool {
  not @slots().is_empty() and @slots().all(at => @pieces[at].may_be_covered())
}
