// The course that the player is making, and the changes that can be taken back.
import json { Json }
import storage
import worker
import extra/undo
import widgets/toasts
import ./dials
import ./game
import ./inspection { Inspection }
import ./invitation { Invitation, Title, max_title }
import ./layout { Layout }
import ./piece { Kind, Piece }
import ./projector

// The stewards report their progress after this many plans.
const batch = 310

pub data Draft { title: Title = "", layout: Layout }
pub Draft is Json

live saved = storage.slot(
  "ostrich-workshop",
  Draft { layout: layout.of_event(1) },
  on.outside_change: follow_other_tab(),
)

var history = undo.History<Draft>.new(max_steps: Size.largest())

var choice = 0
var outside_changes = 0

// How things stood before the changes that Undo will take back as one step, such as a drag's.
var step_began: Draft? = none

// Tells one step of Undo from the next.
pub var undo_step = 0

pub var inspection: Inspection? = none

pub live draft = @saved.value
pub live can_undo = @history.can_undo() or (@step_began is some(before) and before != @draft)

pub live finding: Inspection? = if @inspection is some(found) and found.is_done() {
  found
} else {
  none
}

pub live offer = if @finding?.tip is some(tip) {
  Invitation.of(@draft.title, @draft.layout, tip)
} else {
  none
}

// An inspection, whether it's done or not, is always of the course that's laid out.
tested claim if @inspection is some(found) { found.layout == @draft.layout }

// One piece is always chosen. If it goes, another takes its place.
pub live chosen_index = min(@choice, @draft.layout.pieces.size - 1)
pub live chosen = @draft.layout.pieces[@chosen_index]

// Tells one chosen piece from the next. Another tab may have put any piece in its position.
pub live chosen_key = (@chosen_index, @outside_changes)

pub fn choose(index: Int) {
  close_undo_step()
  @choice = index
}

pub fn restart(fresh: Draft) {
  change(fresh)
  choose(0)
}

pub fn retitle(typed: Str) {
  change_within_step(Draft { ..@draft, title: typed.first_chars(max_title) })
}

pub fn add(kind: Kind) {
  var changed = copy @draft
  index = changed.layout.add(kind) else return
  change(changed)
  choose(index)
}

pub fn remove_chosen() {
  var changed = copy @draft
  changed.layout.remove(@chosen_index)
  change(changed)
}

pub fn replace_chosen(replacement: Piece) { change(draft_with(replacement)) }

pub fn slide_chosen(replacement: Piece) { change_within_step(draft_with(replacement)) }

fn draft_with(replacement: Piece) -> Draft {
  var changed = @draft
  changed.layout.replace(@chosen_index, replacement)
  changed
}

pub fn flip() {
  had_inspection = @inspection is not none
  change(Draft { ..@draft, layout: @draft.layout.flipped() })
  dials.turn(:heading, -dials.plan.heading)

  // The stewards start again, since their finding can't just be mirrored. Ties for the tip go to
  // the left, and so does a jockey who lands on a blue awning at the track's exact middle.
  if had_inspection and @inspection is none { call_stewards() }
}

pub fn take_back() {
  if projector.is_racing { return }
  close_undo_step()
  var earlier = copy @draft
  @history.undo(edit earlier)
  put(earlier)
}

fn change(changed: Draft) {
  close_undo_step()
  change_within_step(changed)
  close_undo_step()
}

fn change_within_step(changed: Draft) {
  if projector.is_racing or changed == @draft { return }
  if @step_began is none { @step_began = @draft }
  put(changed)
}

// Any later change belongs to a new step.
pub fn close_undo_step() {
  @undo_step += 1
  if @step_began.take() is some(before) and before != @draft { @history.record(before) }
}

fn put(changed: Draft) {
  if changed.layout != @draft.layout { forget_old_course() }
  @saved.set(changed)
}

// Undo would otherwise erase that tab's work.
fn follow_other_tab() {
  close_undo_step()
  @history.clear()
  @outside_changes += 1
  forget_old_course()
}

pub action call_stewards() {
  skip if running

  @inspection = Inspection(@draft.layout)
  while copy @inspection is some(so_far) and not so_far.is_done() {
    @inspection = await worker.run(() => so_far.continued(batch))
  }

  if @inspection is none {
    toasts.show(
      "The stewards couldn't be reached. Check your connection, and call them again.",
      kind: :error,
    )
  }
}

fn forget_old_course() {
  call_stewards.stop()
  @inspection = none
  if game.venue == :workshop { projector.forget_last_try() }
}
