// The course that the player is making, and the changes that can be taken back.
import json { Json }
import storage
import extra/undo
import ./game
import ./invitation { Title }
import ./layout { Layout }

pub data Draft { title: Title = "", layout: Layout }
pub Draft is Json

live saved = storage.slot(
  "ostrich-workshop",
  Draft { layout: layout.of_event(1) },
  on.outside_change: follow_other_tab(),
)

var history = undo.History<Draft>.new(max_steps: Size.largest())

pub live draft = @saved.value
pub live can_undo = @history.can_undo()

pub fn restart(fresh: Draft) { change(fresh) }

pub fn take_back() {
  if game.is_racing { return }
  var earlier = copy @draft
  @history.undo(edit earlier)
  put(earlier)
}

fn change(changed: Draft) {
  if game.is_racing or changed == @draft { return }
  @history.record(@draft)
  put(changed)
}

fn put(changed: Draft) {
  if changed.layout != @draft.layout { forget_old_course() }
  @saved.set(changed)
}

// Undo would otherwise erase that tab's work.
fn follow_other_tab() {
  @history.clear()
  forget_old_course()
}

fn forget_old_course() {
  if game.venue == :workshop { game.clear_results() }
}
