// The canvas that shows the toy, on which the player can also point out a heading, and drag the
// Workshop's pieces.
import ./art/camera
import ./art/handles
import ./art/ink { Spot }
import ./bench
import ./dials
import ./game
import ./picture { Painter }
import ./piece { notch }
import ./projector
import ./shield
import ./viewport
import ./workshop

// The one pointer that's steering, and the heading to go back to if the browser takes over to
// scroll.
data Drag { pointer: Int, heading_before: Int }

// The press that took hold of a piece. It's a tap until the pointer has clearly moved, and a tap
// chooses the piece at `tapped` in the list.
data Grab { press: PointerEvent, tapped: Int, has_moved: Bool = false }

// Turns a length on the screen into the picture's millimeters.
fn scaled(pixels: F64, pointer: PointerEvent) -> F64 { pixels * camera.resting_width / pointer.width }

fn spot_under(pointer: PointerEvent) -> Spot {
  camera.spot_at((scaled(pointer.x, pointer), scaled(pointer.y, pointer)), viewport.frame)
}

// How near a piece a press has to be.
fn reach(pointer: PointerEvent) -> F64 { scaled(if pointer.touch { 14.0 } else { 6.0 }, pointer) }

pub view Stage() {
  var drag: Drag? = none
  var grab: Grab? = none

  live is_workshop = game.venue == :workshop

  // A new width moves the picture out from under a press. A new height may only be the keyboard's.
  task call_off_on_new_width {
    restart on viewport.window_width

    call_off()
  }

  // A press steers only in the event where it began.
  task stop_steering {
    restart on game.venue

    @drag = none
  }

  // A press beside the results puts them away, and leaves the plan alone.
  fn press(pointer: PointerEvent) {
    if pointer.button != 0 { return }
    match projector.phase {
      :planning => {
        if @drag is some(first) and first.pointer != pointer.id { return }
        if @grab is some(first) and first.press.id != pointer.id { return }
        if @is_workshop and take_hold(pointer) { return }
        @drag = Drag { pointer: pointer.id, heading_before: dials.plan.heading }
        aim(pointer)
      }
      :racing => return
      :finished => {
        shield.raise(pointer)
        game.enter(game.venue)
      }
    }
  }

  fn aim(pointer: PointerEvent) {
    if @drag?.pointer != some(pointer.id) or projector.phase != :planning { return }
    degrees = camera.heading_toward(spot_under(pointer))
    dials.turn(:heading, degrees.round().to_int_clamped())
  }

  // Returns false if there's no piece there. A tap on the chosen piece passes on to the next that's
  // there.
  fn take_hold(pointer: PointerEvent) -> Bool {
    (chosen, spot) = (copy workshop.chosen_index, spot_under(pointer))
    index = handles.pressed(workshop.draft.layout, spot, reach(pointer), chosen) else return false
    heap = handles.near(workshop.draft.layout, spot, reach(pointer))
    next = heap.first_where(it => it > index) else heap[0]
    @grab = Grab { press: pointer, tapped: if index == chosen { next } else { index } }
    workshop.pick_up(index)
    true
  }

  fn carry(pointer: PointerEvent) {
    (some(hold), some(held)) = (copy @grab, copy workshop.held) else return
    if hold.press.id != pointer.id or not @is_workshop { return }
    (x, y) = (pointer.client_x - hold.press.client_x, pointer.client_y - hold.press.client_y)
    if not hold.has_moved and x.hypot(y) < 3.0 { return }

    @grab = Grab { ..hold, has_moved: true }
    workshop.slide_chosen(handles.dragged(held, (scaled(x, pointer), scaled(y, pointer))))
  }

  fn is_pressing(pointer: PointerEvent) -> Bool {
    @drag?.pointer == some(pointer.id) or @grab?.press.id == some(pointer.id)
  }

  fn let_go() {
    @drag = none
    (some(hold), some(_)) = (@grab.take(), copy workshop.held) else return
    if not hold.has_moved { workshop.choose(hold.tapped) }
    workshop.end_run()
  }

  // Puts back the heading or the piece that the press has moved.
  fn call_off() {
    if @drag.take() is some(ended) { dials.turn(:heading, ended.heading_before) }
    (some(_), some(held)) = (@grab.take(), copy workshop.held) else return
    workshop.slide_chosen(held)
    workshop.end_run()
  }

  // A key that's held down is one change, like a drag.
  fn obey(key: KeyEvent) {
    if not @is_workshop or key.ctrl or key.alt or key.meta { return }
    step = if key.shift { 10 * notch } else { notch }
    (forward, leftward) = match key.key {
      "ArrowRight" => (step, 0)
      "ArrowLeft" => (-step, 0)
      "ArrowUp" => (0, step)
      "ArrowDown" => (0, -step)
      "Delete" | "Backspace" if not key.repeat => return workshop.remove_chosen()
      else => return
    }

    key.prevent_default()
    if not key.repeat or workshop.held is not none { workshop.end_run() }
    workshop.slide_chosen(workshop.chosen.moved(forward, leftward))
  }

  <Painter/>
  <canvas
    id="stage"
    width={viewport.frame.width}
    height={viewport.frame.height}
    role="img"
    aria-label="The course for {game.fixture.title}"
    tabindex={if @is_workshop { 0 }}
    on.keydown={obey(event)}
    on.pointerdown={
      await bench.leave_box()
      press(event)
    }
    on.pointermove={
      aim(event)
      carry(event)
    }
    on.pointerup={if is_pressing(event) { let_go() }}
    on.pointercancel={if is_pressing(event) { call_off() }}
  ></canvas>
}
