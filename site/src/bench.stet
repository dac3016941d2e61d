// The Workshop's tools.
import browser
import icons { Icon }
import widgets/menus
import widgets/shortcuts
import ./card
import ./layout
import ./piece { Figure, Kind, Piece }
import ./projector
import ./workshop { Draft }

pub view Bench() {
  <fieldset class="bench" aria-label="Lay out the course" disabled={projector.is_racing}>
    <div class="row">
      <button aria-disabled={not workshop.can_undo} on.click={workshop.take_back()}>
        <Icon name={icons.undo_2}/>"Undo"
      </button>
      <Restart/>
      <button on.click={workshop.flip()}><Icon name={icons.flip_vertical_2}/>"Flip"</button>
    </div>
    <div class="row" role="group" aria-label="Add a piece">
      for kind in Kind.all if kind != :ring {
        <button
          aria-label="Add {kind.name}"
          aria-disabled={not workshop.draft.layout.has_room_for(kind)}
          on.click={workshop.add(kind)}
        >
          <Icon name={icons.plus}/>{kind.title}
        </button>
      }
    </div>
    <ChosenPiece/>
  </fieldset>
}

// The list reaches a piece that's hidden under others, and needs no pointer.
view ChosenPiece() {
  <div class="row">
    <select
      aria-label="Chosen piece"
      value={workshop.chosen_index}
      on.change={workshop.choose(value)}
    >
      for index, it in workshop.draft.layout.pieces key index {
        <option value="{index}">"{it.kind.title} at {it.place}"</option>
      }
    </select>
    <button
      aria-disabled={workshop.chosen.kind == :ring}
      on.click={if event.click_count < 2 { workshop.remove_chosen() }}
    >
      "Remove"
    </button>
  </div>
  <div class="figures" key={workshop.chosen_key}>
    for figure in workshop.chosen.kind.figures() { <FigureControl figure={figure}/> }
    if workshop.chosen.kind == :awning {
      <label>
        <input
          type="checkbox"
          checked={workshop.chosen.is_blue}
          on.change={workshop.replace_chosen(Piece { ..workshop.chosen, is_blue: checked })}
        />
        "Blue, which turns him"
      </label>
    }
  </div>
}

// Has what's typed in a figure's box take effect. A mouse leaves the box as it's pressed, but a
// finger only after a tap, and never for a drag.
pub fn leave_box() {
  box = document.query_selector(".figure input:focus")?.as<HTMLInputElement>() else return

  // Stet turns down what isn't a number only when it's the person who leaves the box.
  if box.value.to_int() is none { return }
  box.blur()
  await next_draw()
}

// Entering the box closes the step of Undo, and so ends any drag. Otherwise lifting the finger
// could choose another piece.
view FigureControl(figure: Figure) {
  live setting = workshop.chosen.setting(figure)

  fn adjust(to: Int) {
    workshop.replace_chosen(workshop.chosen.adjusted(figure, to))
  }

  // This stands in for the browser's undo, which would change the box and not the piece.
  fn undo(handle: EventHandle) {
    asked = browser.event_of(handle) else panic("the handler hasn't waited")
    box = asked.target?.as<HTMLInputElement>() else panic("only the box calls this")
    asked.prevent_default()
    if box.value.to_int() == some(@setting) { workshop.take_back() }
    box.value = "{@setting}"
    box.set_custom_validity("")
  }

  <div class="figure">
    <span>
      <b>{figure.title}</b><small id="gloss-{figure.name}">{workshop.chosen.gloss(figure)}</small>
    </span>
    <button
      tabindex="-1"
      aria-label="Decrease {figure.title.lower_ascii()}"
      on.click={adjust(@setting - figure.step)}
    >
      <Icon name={icons.minus}/>
    </button>
    <input
      type="number"
      aria-label={figure.title}
      aria-describedby="gloss-{figure.name}"
      min={workshop.chosen.range(figure).0}
      max={workshop.chosen.range(figure).1}
      step={figure.step}
      value={@setting}
      on.focus={workshop.close_undo_step()}
      on.change={adjust(value)}
      on.keydown={if shortcuts.keys_of(event) == some("mod+z") { undo(event.handle) }}
      on.beforeinput={if is_undo(event.handle) { undo(event.handle) }}
    />
    <button
      tabindex="-1"
      aria-label="Increase {figure.title.lower_ascii()}"
      on.click={adjust(@setting + figure.step)}
    >
      <Icon name={icons.plus}/>
    </button>
  </div>
}

// The browser also undoes in a box from its own menus, and for Ctrl+Z in another field.
fn is_undo(handle: EventHandle) -> Bool {
  browser.event_of(handle)?.as<InputEvent>()?.input_type == some("historyUndo")
}

view Restart() {
  <menus.Menu>
    view label() { "Restart from…" }
    <menus.MenuItem on.click={workshop.restart(Draft { layout: layout.bare() })}>
      "A bare track"
    </menus.MenuItem>
    for number in card.numbers {
      <menus.MenuItem on.click={workshop.restart(Draft { layout: layout.of_event(number) })}>
        "{number}. {card.fixture(number).title}"
      </menus.MenuItem>
    }
  </menus.Menu>
}
