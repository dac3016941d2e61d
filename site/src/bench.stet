// The Workshop's tools.
import icons { Icon }
import widgets/menus
import ./card
import ./game
import ./layout
import ./workshop { Draft }

pub view Bench() {
  <fieldset class="bench" aria-label="Lay out the course" disabled={game.is_racing}>
    <div class="row">
      <button aria-disabled={not workshop.can_undo} on.click={workshop.take_back()}>
        <Icon name={icons.undo_2}/>"Undo"
      </button>
      <Restart/>
    </div>
  </fieldset>
}

view Restart() {
  <menus.Menu>
    view label() { "Restart from…" }
    <menus.MenuItem on.click={workshop.restart(Draft { layout: layout.bare() })}>"A bare track"</menus.MenuItem>
    for number in card.numbers {
      <menus.MenuItem on.click={workshop.restart(Draft { layout: layout.of_event(number) })}>
        "{number}. {card.fixture(number).title}"
      </menus.MenuItem>
    }
  </menus.Menu>
}
