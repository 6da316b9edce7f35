// What can go back now, which trays that needs, and the order for the rest.
import ../../src/worksheet { ShownPiece, Worksheet }
import ./loose_bolts_list { LooseBoltsGroup }
import ./piece_parts { HoldingUp, PieceRow, ShortOfBolts, with_status }
import ./trays { TraysToFetch }
import ./words

pub view PutBackTab(car: Worksheet) {
  live is_at_work = car.stage is :reassembly
  live ready = with_status(car, :ready)
  live short = with_status(car, :short_of_bolts)
  live awaiting = with_status(car, :awaits_inspection)
  live on_order = with_status(car, :awaits_part)
  live later = with_status(car, :blocked)
  live done = with_status(car, :done)

  if car.stage is :teardown {
    <p class="alert">
      "This is the order so far. Finish the teardown to start putting pieces back."
    </p>
  }
  <TraysToFetch car={car}/>
  <div class="columns">
    <div class="stack wide">
      <LooseBoltsGroup car={car}/>
      <Group
        name="short"
        title="Bolts left over"
        pieces={@short}
        verb={if @is_at_work { "Add bolts" } else { "" }}
      >
        view detail(piece) { <ShortOfBolts piece={piece}/> }
      </Group>
      <Group
        name="ready"
        title="Can go back now"
        pieces={@ready}
        verb={if @is_at_work { "Refit" } else { "" }}
      >
        view detail(piece) { {words.bolts(piece.details.bolts)} }
      </Group>
      <Group
        name="inspect"
        title="Waiting for the master"
        pieces={@awaiting}
        verb={if car.is_master and @is_at_work { "Inspect" } else { "" }}
      >
        view detail(piece) { <HoldingUp car={car} piece={piece}/> }
      </Group>
      if @done.size == car.pieces.size {
        <div class="empty">
          <h3>"Nothing to put back"</h3>
          <p>"Every piece that came off is on again, with all its bolts."</p>
        </div>
      }
      <Group name="later" title="Later, in this order" pieces={@later}>
        view detail(piece) {
          "After {words.names(piece_parts.under(car, piece).filter(it => it.status is not :done))}"
        }
      </Group>
    </div>
    <div class="stack">
      <Group name="on-order" title="New parts to come" pieces={@on_order}>
        view detail(piece) { <HoldingUp car={car} piece={piece}/> }
      </Group>
      <Group name="done" title="Back on" pieces={@done}>
        view detail(piece) {
          if piece.details.bolts == 0 {
            "No bolts"
          } else {
            "{words.bolts(piece.details.bolts)} in"
          }
        }
      </Group>
    </div>
  </div>
}

view Group(
  name: HtmlName,
  title: Str,
  pieces: List<ShownPiece>,
  verb: Str = "",
  detail: view(ShownPiece),
) {
  if not pieces.is_empty() {
    <section class="group" id={name}>
      <h2>{title} <span class="badge">"{pieces.size}"</span></h2>
      <ul class="list">
        for piece in pieces {
          <PieceRow piece={piece} verb={verb}>detail(piece)</PieceRow>
        }
      </ul>
    </section>
  }
}
