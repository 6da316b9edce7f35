// A car's history, and one piece's part of it.
import locale
import ../../src/history { Line }

pub view HistoryTab(car_id: Text) {
  var before: Text? = none
  live found = Server.history.of_car(car_id, @before)

  if @found is some(page) {
    <HistoryList lines={page.lines}/>
    <div class="row">
      if @before is not none { <button on.click={@before = none}>"Newest"</button> }
      if page.next is not none {
        <button class="end" on.click={@before = page.next}>"Older"</button>
      }
    </div>
  }
}

pub view PieceHistory(car_id: Text, number: Int) {
  live found = Server.history.of_piece(car_id, number)

  if @found is some(lines) { <HistoryList lines={lines}/> }
}

view HistoryList(lines: List<Line>) {
  <ol class="history">
    for line in lines {
      <li>
        <p><strong>{line.author}</strong> " {line.text}"</p>
        <small class="muted">{locale.date_time(line.at)}</small>
      </li>
    }
  </ol>
}
