// The rosettes, as the page shows them.
import ./cabinet
import ./rosettes { Rosette }

// Shows an event's three rosettes, with those that have been won in color.
pub view Prizes(won: List<Rosette>, label: Str) {
  <ul class="prizes" aria-label={label}>
    for rosette in Rosette.all {
      <li class={rosette.name} class.won={won.has(rosette)}>
        <Ribbon/>
        <span>
          <b>{rosette.title}</b>
          <small>
            if won.has(rosette) { "Won" } else { {rosette.challenge} }
          </small>
        </span>
      </li>
    }
  </ul>
}

view Ribbon() {
  <svg viewBox="0 0 24 32" aria-hidden="true">
    <path d="M7 17 3 30l5-2 3 3 1-10 1 10 3-3 5 2-4-13z"/>
    <circle cx="12" cy="11.5" r="10.5"/>
    <circle class="pleats" cx="12" cy="11.5" r="8"/>
    <circle class="boss" cx="12" cy="11.5" r="4.5"/>
  </svg>
}

pub view Pips(event: Int) {
  <span class="pips" aria-hidden="true">
    for rosette in Rosette.all {
      <i class={rosette.name} class.won={cabinet.won_in(event).has(rosette)}></i>
    }
  </span>
}
