// The press that's under way on the picture, which either steers or drags one of the Workshop's
// pieces. There's only ever one, and other pointers are ignored until it's over.
import ./art/camera
import ./art/handles
import ./art/ink { Spot }
import ./dials
import ./game
import ./piece { Piece }
import ./plan { Heading }
import ./projector
import ./shield
import ./viewport
import ./workshop

// A press on a piece is a tap until the pointer has moved this many pixels.
const least_drag = 3.0

data Press { pointer: Int, job: Job }

// Each job holds what's needed to put things back if the press is called off.
type Job = steering(heading_before: Heading) | dragging(Drag)

data Drag {
  piece_before: Piece,
  // Where in the window it began.
  start: (F64, F64),
  undo_step: Int,
  // The position in the list of the piece to choose, for as long as this is only a tap.
  tapped: Int?,
}

var press: Press? = none

// A drag is one step of Undo, so the press has nothing left to do once that step has been closed.
live job: Job? = match @press?.job {
  some(:dragging(drag)) if drag.undo_step != workshop.undo_step => none
  other => other
}

pub live is_dragging = @job is some(:dragging(_))

// A new width moves the picture out from under a press. A new height may only be the keyboard's.
task call_off_at_new_width {
  restart on viewport.window_width

  call_off()
}

// A press steers only in the event where it began.
task stop_steering {
  restart on game.venue

  if @job is some(:steering(_)) { @press = none }
}

pub fn is_by(pointer: PointerEvent) -> Bool { @press?.pointer == some(pointer.id) }

// A press beside the results puts them away, and leaves the plan alone.
pub fn begin(pointer: PointerEvent) {
  if pointer.button != 0 { return }
  match projector.phase {
    :planning => {
      if @press is not none and not is_by(pointer) { return }
      @press = Press {
        pointer: pointer.id,
        job: take_hold(pointer) else :steering(dials.plan.heading),
      }

      follow(pointer)
    }
    :racing => return
    :finished => {
      shield.raise(pointer)
      game.enter(game.venue)
    }
  }
}

pub fn follow(pointer: PointerEvent) {
  match copy @job {
    some(:steering(_)) if projector.phase == :planning => aim(pointer)
    some(:dragging(drag)) if game.venue == :workshop => carry(drag, pointer)
    else => return
  }
}

pub fn let_go() {
  if copy @job is some(:dragging(drag)) {
    if drag.tapped is some(index) { workshop.choose(index) }
    workshop.close_undo_step()
  }

  @press = none
}

// Puts back the heading or the piece that the press has moved.
pub fn call_off() {
  ended = copy @job
  @press = none
  match ended {
    some(:steering(heading_before)) => dials.turn(:heading, heading_before)
    some(:dragging(drag)) => {
      workshop.slide_chosen(drag.piece_before)
      workshop.close_undo_step()
    }
    none => return
  }
}

fn aim(pointer: PointerEvent) {
  dials.turn(:heading, camera.heading_toward(spot_under(pointer)).round().to_int_clamped())
}

// Chooses the piece under the pointer, if there is one. A tap on the piece that was already chosen
// passes on to the next that's there.
fn take_hold(pointer: PointerEvent) -> Job? {
  if game.venue != :workshop { return none }
  (chosen, spot) = (copy workshop.chosen_index, spot_under(pointer))
  index = try handles.pressed(workshop.draft.layout, spot, reach(pointer), chosen)
  heap = handles.near(workshop.draft.layout, spot, reach(pointer))
  next = heap.first_where(it => it > index) else heap[0]
  workshop.choose(index)
  :dragging(Drag {
    piece_before: workshop.chosen,
    start: (pointer.client_x, pointer.client_y),
    undo_step: workshop.undo_step,
    tapped: if index == chosen { next } else { index },
  })
}

fn carry(drag: Drag, pointer: PointerEvent) {
  (x, y) = (pointer.client_x - drag.start.0, pointer.client_y - drag.start.1)
  if drag.tapped is not none and x.hypot(y) < least_drag { return }

  @press = Press { pointer: pointer.id, job: :dragging(Drag { ..drag, tapped: none }) }
  workshop.slide_chosen(
    handles.dragged(drag.piece_before, (scaled(x, pointer), scaled(y, pointer)))
  )
}

fn spot_under(pointer: PointerEvent) -> Spot {
  camera.spot_at((scaled(pointer.x, pointer), scaled(pointer.y, pointer)), viewport.frame)
}

// How near a piece a press has to be.
fn reach(pointer: PointerEvent) -> F64 {
  scaled(if pointer.touch { 14.0 } else { 6.0 }, pointer)
}

// Turns a length on the screen into the picture's millimeters.
fn scaled(pixels: F64, pointer: PointerEvent) -> F64 {
  pixels * camera.resting_width / pointer.width
}
