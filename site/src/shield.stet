// A click that puts something away may uncover the track or a slider, which the rest of a double
// click would then turn. Stet guards only buttons against that, so this covers the spot briefly.
var spot: (F64, F64)? = none

pub action raise(pointer: PointerEvent) {
  restart if running

  @spot = (pointer.client_x, pointer.client_y)
  await sleep(500ms)
  @spot = none
}

// A press on it mustn't take the focus from wherever the first click sent it.
pub view Shield() {
  if @spot is some((x, y)) {
    <div class="shield" style.left="{x}px" style.top="{y}px" on.pointerdown.prevent={}></div>
  }
}
