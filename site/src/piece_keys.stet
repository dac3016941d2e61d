// The keys that move or remove the Workshop's chosen piece, while the picture has the focus.
import ./game
import ./piece { notch }
import ./press
import ./workshop

pub fn obey(key: KeyEvent) {
  if game.venue != :workshop or key.ctrl or key.alt or key.meta { return }
  step = if key.shift { 10 * notch } else { notch }
  (forward, leftward) = match key.key {
    "ArrowRight" => (step, 0)
    "ArrowLeft" => (-step, 0)
    "ArrowUp" => (0, step)
    "ArrowDown" => (0, -step)
    "Delete" | "Backspace" if not key.repeat => return workshop.remove_chosen()
    else => return
  }

  key.prevent_default()

  // A key that's held down is one step of Undo, which it never shares with a drag.
  if not key.repeat or press.is_dragging { workshop.close_undo_step() }
  workshop.slide_chosen(workshop.chosen.moved(forward, leftward))
}
