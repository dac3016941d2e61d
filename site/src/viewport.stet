// Keeps the picture suited to the window, and in view for a race.
import ./art/camera { Format, Frame }
import ./projector

pub var frame = frame_for_window()
pub var window_width = Window.size().0
pub var resizes = 0

fn frame_for_window() -> Frame {
  if Window.matches_media("(max-width: 40rem)") { Format.phone.frame } else { Format.wide.frame }
}

task watch_window {
  loop {
    await Window.wait_for(["resize"])
    @frame = frame_for_window()
    @window_width = Window.size().0
    @resizes += 1
  }
}

// In a small window, the player may have scrolled past the picture to reach Release.
task show_race {
  run while projector.is_racing

  Window.scroll_into_view("stage")
}
