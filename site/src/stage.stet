// The canvas that shows the toy. It hands its presses and its keys to those that deal with them.
import ./bench
import ./game
import ./picture { Painter }
import ./piece_keys
import ./press
import ./viewport

pub view Stage() {
  <Painter/>
  <canvas
    id="stage"
    width={viewport.frame.width}
    height={viewport.frame.height}
    role="img"
    aria-label="The course for {game.fixture.title}"
    tabindex={if game.venue == :workshop { 0 }}
    on.keydown={piece_keys.obey(event)}
    on.pointerdown={
      await bench.leave_box()
      press.begin(event)
    }
    on.pointermove={if press.is_by(event) { press.follow(event) }}
    on.pointerup={if press.is_by(event) { press.let_go() }}
    on.pointercancel={if press.is_by(event) { press.call_off() }}
  ></canvas>
}
