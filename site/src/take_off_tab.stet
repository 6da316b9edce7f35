// The form that records a piece, beside what has come off so far.
import widgets/toasts
import ../../src/piece { PieceDetails }
import ../../src/pieces
import ../../src/worksheet { ShownPiece, Worksheet }
import ./cover_picker { CoverPicker }
import ./layout { Field }
import ./piece_parts { PieceRow }
import ./words

pub view TakeOffTab(car: Worksheet) {
  <div class="columns">
    if car.closed_at is none { <RecordForm car={car}/> }
    <section class="group wide">
      <h2>"Taken off, newest first"</h2>
      if car.pieces.is_empty() {
        <div class="empty">
          <h3>"Nothing has come off yet"</h3>
          <p>"Record each piece as it goes into its tray, while you still remember."</p>
        </div>
      }
      <ul class="list">
        for piece in car.pieces.reversed() { <RecordedRow car={car} piece={piece}/> }
      </ul>
    </section>
  </div>
}

view RecordForm(car: Worksheet) {
  var covered_by = List<Int>()
  var search = ""

  // The next piece usually goes in the same tray. This doesn't follow the car's newest piece, which
  // may be another apprentice's.
  var last_tray = Text(car.pieces.last()?.details.tray else "")

  fn record(details: PieceDetails) {
    cover_picker.check_all_chosen(@search)
    number = await Server.pieces.record(car.id, details)
    toasts.show("{details.name} is piece {number}.", kind: :success)
    @covered_by = []
    @last_tray = details.tray
  }

  // allow(unchecked-edit): This only adds a piece, and the tray is a suggestion.
  <form
    class="card side-form"
    aria-label="Record a piece"
    on.submit={
      await record(form)
      form.reset()
      Window.focus("piece-name")
    }
  >
    <h2>"What came off?"</h2>
    <Field label="Piece" id="piece-name" name="name" required autocomplete="off"/>
    <div class="pair">
      <Field label="Tray" name="tray" value={@last_tray} required autocomplete="off"/>
      <Field label="Bolts" name="bolts" inputmode="numeric" required autocomplete="off"/>
    </div>
    <CoverPicker
      id="new-covers"
      label="What had to come off first?"
      name="covered_by"
      pieces={car.pieces}
      chosen={@covered_by}
      search={edit @search}
      on.change={@covered_by = value}
    />
    <label>
      "Note"
      <textarea name="note" placeholder="Which way it faces, where the long bolt goes…"></textarea>
    </label>
    <button class="primary">"Record piece"</button>
  </form>
}

view RecordedRow(car: Worksheet, piece: ShownPiece) {
  live covers = piece_parts.over(car, piece)

  <PieceRow car={car} piece={piece}>
    {words.bolts(piece.details.bolts)}
    if not @covers.is_empty() { " · was under {words.names(@covers)}" }
  </PieceRow>
}
