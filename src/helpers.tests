// What the tests share: a few small jobs, and short ways to work on one as the page would.
import calls { Edit, ExportCall, Seen }
import codec
import tasks
import test_tabs { BoundingBox, BrowserTab, css }
import server/scenarios { TestClient }
import ../share/missing { Missing }
import ./access { CarRef, PieceRef }
import ./account { joined, signed_in }
import ./car { CarDetails, Owner }
import ./cars
import ./closing
import ./history
import ./inspections
import ./loose_bolts
import ./owners
import ./photos
import ./piece { PieceDetails }
import ./pieces
import ./practice
import ./reassembly
import ./settling
import ./shown_trays { ShownTray }
import ./teardown { Finding }
import ./trays
import ./worksheet { ShownPiece, Worksheet }

// ## Values

pub fn corolla(plate: Str = "GR 4521-09") -> CarDetails {
  CarDetails { plate, vehicle: "Toyota Corolla", job: "Head gasket" }
}

pub fn details(name: Str, bolts: Int, covered_by: List<Int> = []) -> PieceDetails {
  PieceDetails { name, tray: "A", bolts, covered_by }
}

pub fn tiny_png() -> List<u8> {
  encoded = "iVBORw0KGgoAAAANSUhEUgAAAAEAAAABCAYAAAAfFcSJAAAADUlEQVR42mNk+M9QDwADhgGAWjR9awAAAABJRU5ErkJggg=="
  codec.from_base64(encoded) else panic("that's base64")
}

pub fn as_picture(bytes: List<u8>) -> calls.Upload<12_000_000> {
  calls.Upload { client_file_name: "a.png", client_content_type: "image/png", bytes }
}

// ## Jobs

// Someone at work on one car.
pub data Worker { client: TestClient, car_id: Text }

// A job with no pieces yet.
pub fn booked_in(client: TestClient, details: CarDetails = corolla()) -> Worker {
  Worker { client, car_id: client.send(Server.cars.book_in(details)) }
}

// Books a car in and records these pieces, which have 31 bolts in all.
//
//     1 Battery   2 Rocker cover   3 Manifold
//                        \            /
//                       4 Cylinder head
//                              |
//                        5 Head gasket
pub fn stripping(client: TestClient, plate: Str = "GR 4521-09") -> Worker {
  worker = booked_in(client, corolla(plate))
  worker.record("Battery", "Shelf", 2, [])
  worker.record("Rocker cover", "2", 6, [])
  worker.record("Manifold", "2", 13, [])
  worker.record("Cylinder head", "10", 10, [2, 3])
  worker.record("Head gasket", "10", 0, [4])
  worker
}

// The same car, with its teardown finished.
pub fn rebuilding(client: TestClient, plate: Str = "GR 4521-09") -> Worker {
  worker = stripping(client, plate)
  worker.finish_teardown()
  worker
}

// A smaller job, still in its teardown, with just a cylinder head and the gasket under it.
pub fn head_job(client: TestClient, plate: Str = "GR 4521-09") -> Worker {
  worker = booked_in(client, corolla(plate))
  worker.record("Cylinder head", "F", 10, [])
  worker.record("Head gasket", "E", 0, [1])
  worker
}

// Two pieces that cover nothing, with the teardown finished, so both can go back.
pub fn pump_and_sump(client: TestClient) -> Worker {
  worker = booked_in(client)
  worker.record("Pump", "A", 6, [])
  worker.record("Sump", "B", 14, [])
  worker.finish_teardown()
  worker
}

// Adds the practice engine, and returns Kofi and the master at work on it.
pub fn practicing() -> (Worker, Worker) {
  (kofi, office) = (joined("kofi"), signed_in("master"))
  master = Worker { client: office, car_id: office.send(Server.practice.add_engine()) }
  (master.beside(kofi), master)
}

// ## Working on a job

// Someone else, at the same car.
pub fn Worker.beside(self, client: TestClient) -> Worker { Worker { client, car_id: @car_id } }

pub fn Worker.open_tab(self) -> BrowserTab { @client.open_tab("/cars/{@car_id}") }

pub fn Worker.record(self, name: Str, tray: Str, bolts: Int, covered_by: List<Int>) {
  _ = @client.send(Server.pieces.record(@car_id, PieceDetails { name, tray, bolts, covered_by }))
}

pub fn Worker.finish_teardown(self) { @client.send(Server.cars.finish_teardown(@seen_car())) }

pub fn Worker.sign_off(self) { @client.send(Server.closing.sign_off(@seen_car())) }

pub fn Worker.abandon(self) { @client.send(Server.closing.abandon(@seen_car())) }

pub fn Worker.reopen(self) { @client.send(Server.closing.reopen(@seen_car())) }

pub fn Worker.sheet(self) -> Worksheet { @client.send(Server.worksheet.of_car(@car_id)) }

pub fn Worker.seen_car(self) -> Seen<CarRef> { Seen.of(@sheet().ref) }

pub fn Worker.piece(self, name: Str) -> ShownPiece {
  pieces = @sheet().pieces
  copy (pieces.first_where(piece => piece.details.name == name) else panic("no such piece"))
}

pub fn Worker.seen(self, name: Str) -> Seen<PieceRef> { Seen.of(@piece(name).ref) }

pub fn Worker.refit(self, name: Str, bolts_in: Int) {
  @client.send(Server.reassembly.refit(@seen(name), bolts_in))
}

pub fn Worker.take_off(self, name: Str) { @client.send(Server.reassembly.take_off(@seen(name))) }

pub fn Worker.set_awaits_part(self, name: Str, awaits_part: Bool) {
  @client.send(Server.pieces.set_awaits_part(@seen(name), awaits_part))
}

pub fn Worker.mark(self, name: Str) { @client.send(Server.inspections.mark(@seen(name))) }

pub fn Worker.call_off(self, name: Str) { @client.send(Server.inspections.call_off(@seen(name))) }

pub fn Worker.send_back(self, name: Str, why: Str) {
  @client.send(Server.inspections.send_back(@seen(name), why))
}

pub fn Worker.pass(self, name: Str) { @client.send(Server.inspections.pass(@seen(name))) }

pub fn Worker.correct(self, name: Str, change: fn(edit PieceDetails)) {
  piece = @piece(name)
  var corrected = copy piece.details
  change(edit corrected)
  _ = @client.send(Server.pieces.correct(@car_id, piece.number, Edit.of(piece.details, corrected)))
}

pub fn Worker.delete(self, name: Str) { @client.send(Server.pieces.delete(@seen(name))) }

pub fn Worker.photograph(self, name: Str, bytes: List<u8> = tiny_png()) {
  (piece, picture) = (@piece(name), as_picture(bytes))
  @client.send(Server.photos.set(@car_id, piece.number, piece.photo_id, picture))
}

pub fn Worker.report_loose(self, count: Int, place: Str) {
  @client.send(Server.loose_bolts.report(@car_id, count, place))
}

pub fn Worker.note_owner(self, owner: Owner) {
  was = @sheet().owner else panic("only a master notes an owner")
  _ = @client.send(Server.owners.update(@car_id, Edit.of(was, owner)))
}

pub fn Worker.tray(self, name: Str) -> ShownTray {
  shown = @sheet().trays
  copy (shown.first_where(tray => tray.name == name) else panic("no such tray"))
}

pub fn Worker.set_place(self, tray: Str, place: Str) {
  _ = @client.send(Server.trays.set_place(@car_id, tray, Edit.of(@tray(tray).place, place)))
}

// The counts are in the order of the form. Each piece that's asked about is there, but for
// `absent`.
pub fn findings(tray: ShownTray, counts: [Int], absent: Str = "") -> List<Finding> {
  expect counts.size == tray.pieces.size
  List.filled_by(counts.size, i => {
    piece = tray.pieces[i]
    is_there = if piece.is_looked_for { some(piece.name != absent) } else { none }
    Finding { number: piece.number, bolts: counts[i], is_there }
  })
}

// Sends a check of the tray as it was shown, and returns how many extra bolts were reported.
pub fn Worker.send_check(self, tray: ShownTray, counts: [Int], absent: Str = "") -> Int {
  @client.send(Server.trays.check(Seen.of(tray.ref), findings(tray, counts, absent: absent)))
}

pub fn Worker.check(self, tray: Str, counts: [Int], absent: Str = "") {
  _ = @send_check(@tray(tray), counts, absent: absent)
}

pub fn Worker.settle(self, name: Str, bolts: Int, piece: Bool = false, why: Str = "Bought one") {
  seen = Seen.of(@piece(name).missing_ref)
  @client.send(Server.settling.settle(seen, Missing { piece, bolts }, why))
}

// The newest comes first.
pub fn Worker.history(self) -> List<Text> {
  lines = @client.send(Server.history.of_car(@car_id, none)).lines
  lines.map(line => "{line.author} {line.text}")
}

pub fn Worker.refit_all_but_battery(self) {
  @refit("Head gasket", 0)
  @refit("Cylinder head", 10)
  @refit("Manifold", 13)
  @refit("Rocker cover", 6)
}

// The calls about trays that `two_worlds` can't find arguments for by itself.
pub fn try_tray_calls(outsider: TestClient, worker: Worker) {
  seen = Seen.of(worker.sheet().pieces[0].missing_ref)
  _ = outsider.post_call(Server.settling.settle(seen, Missing { bolts: 1 }, "Found"))
  tray = copy worker.sheet().trays[0]
  counts = tray.pieces.map(piece => piece.bolts_in_tray)
  _ = outsider.post_call(Server.trays.check(Seen.of(tray.ref), findings(tray, counts)))
  _ = outsider.post_call(
    Server.trays.set_place(worker.car_id, tray.name, Edit.of(tray.place, "Van"))
  )
}

// ## Two people at once

// Sends both calls at once, in one order after another. Each time, `judge` gets the statuses of the
// first's reply and the second's.
pub fn race<A: Owned, B: Owned>(
  first: (TestClient, ExportCall<A>),
  second: (TestClient, ExportCall<B>),
  judge: fn(List<Int>),
) {
  simulate(only: [], () => {
    replies = tasks.map_index(2, i => if i == 0 {
      first.0.post_call(first.1)
    } else {
      second.0.post_call(second.1)
    })

    judge(replies.map(reply => Int(reply.status())))
  })
}

// ## On the page

pub fn click_each(tab: BrowserTab, labels: [Str]) {
  for label in labels { tab.click(label) }
}

// Fills in a check's answers about one piece.
pub fn answer(tab: BrowserTab, piece: Str, bolts: Str, is_there: Bool? = true) {
  group = `[role=group][aria-label="` + piece + `"]`
  tab.type(css("{group} [inputmode=numeric]"), bolts)
  if is_there is some(choice) { tab.click(css("{group} [type=radio][value={choice}]")) }
}

// What a form says at the field with this label, if it has marked that field as wrong.
pub fn refusal_at(tab: BrowserTab, label: Str) -> Text? {
  if tab.attribute(label, "aria-invalid") != "true" { return none }
  tab.texts(css(".field-error")).join(" ")
}

pub fn is_inside(part: BoundingBox, whole: BoundingBox) -> Bool {
  part.x >= whole.x - 1.0
    and part.y >= whole.y - 1.0
    and part.x + part.width <= whole.x + whole.width + 1.0
    and part.y + part.height <= whole.y + whole.height + 1.0
}
