// A row of bolt heads to tap, for counting them as they go in.

// `least` of them were in already, so the count can't go below that. Those after `most` are
// missing.
pub view BoltCounter(total: Int, least: Int, most: Int, count: Int, on.change: Int) {
  <div class="stack" role="group" aria-label="Bolts that are in">
    <div class="row">
      <output><b>"{count}"</b> " of {total} in"</output>
      <button type="button" class="end" disabled={count == most} on.click={on.change(most)}>
        if most == total { "All {total} are in" } else { "All but the missing are in" }
      </button>
    </div>
    <div class="bolts">
      for number in 1..=total {
        <button
          type="button"
          class="plain bolt"
          class.lost={number > most}
          aria-label="Bolt {number}"
          aria-pressed={number <= count}
          disabled={number <= least or number > most}
          on.click={on.change(if number == count { number - 1 } else { number })}
        >
          <span>"{number}"</span>
        </button>
      }
    </div>
  </div>
}
