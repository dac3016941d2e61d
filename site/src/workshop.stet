// The course that the player is making, and the changes that can be taken back.
import json { Json }
import storage
import extra/undo
import ./game
import ./invitation { Title }
import ./layout { Layout }
import ./piece { Kind, Piece }

pub data Draft { title: Title = "", layout: Layout }
pub Draft is Json

live saved = storage.slot(
  "ostrich-workshop",
  Draft { layout: layout.of_event(1) },
  on.outside_change: follow_other_tab(),
)

var history = undo.History<Draft>.new(max_steps: Size.largest())

var choice = 0

pub live draft = @saved.value
pub live can_undo = @history.can_undo()

// One piece is always chosen. If it goes, another takes its place.
pub live chosen_index = min(@choice, @draft.layout.pieces.size - 1)
pub live chosen = @draft.layout.pieces[@chosen_index]

pub fn choose(index: Int) { @choice = index }

pub fn restart(fresh: Draft) {
  change(fresh)
  choose(0)
}

pub fn add(kind: Kind) {
  var changed = copy @draft
  index = changed.layout.add(kind) else return
  change(changed)
  choose(index)
}

pub fn remove_chosen() {
  var changed = copy @draft
  changed.layout.remove(@chosen_index)
  change(changed)
}

pub fn replace_chosen(replacement: Piece) { change(draft_with(replacement)) }

fn draft_with(replacement: Piece) -> Draft {
  var changed = @draft
  changed.layout.replace(@chosen_index, replacement)
  changed
}

pub fn take_back() {
  if game.is_racing { return }
  var earlier = copy @draft
  @history.undo(edit earlier)
  put(earlier)
}

fn change(changed: Draft) {
  if game.is_racing or changed == @draft { return }
  @history.record(@draft)
  put(changed)
}

fn put(changed: Draft) {
  if changed.layout != @draft.layout { forget_old_course() }
  @saved.set(changed)
}

// Undo would otherwise erase that tab's work.
fn follow_other_tab() {
  @history.clear()
  forget_old_course()
}

fn forget_old_course() {
  if game.venue == :workshop { game.clear_results() }
}
