// The three dials, and the button that lets the bird go.
import icons { Icon }
import ./dials
import ./game
import ./plan { Dial }
import ./projector

pub view Controls() {
  <section class="controls" aria-label="Controls">
    <DialControl dial={:clicks} title="Spring" less="Wind less" more="Wind more">
      if projector.is_racing {
        "{projector.clicks_left.with_noun("click", "clicks")} left."
      } else {
        "More clicks run faster and further."
      }
    </DialControl>
    <DialControl dial={:heading} title="Heading" less="Steer left" more="Steer right">
      "Or point at the track."
    </DialControl>
    <DialControl dial={:grip} title="Grip" less="Loosen grip" more="Tighten grip">
      {game.outlook.summary()}
    </DialControl>
    // The second half of a double click, or a key that's held down, would skip the race.
    <button
      id="release"
      class="release"
      on.click={if event.click_count < 2 { projector.release_or_skip() }}
      on.keydown.enter={if event.repeat { event.prevent_default() }}
    >
      match projector.phase {
        :planning => "Release!"
        :racing => "Skip to the finish"
        :finished => "Run it again"
      }
    </button>
  </section>
}

view DialControl(dial: Dial, title: Str, less: Str, more: Str, children: view()) {
  // A heading counts degrees to the left, so its slider runs the other way.
  live sense = if dial == :heading { -1 } else { 1 }
  live position = @sense * dials.plan.setting(dial)

  <div class="dial {dial.name}">
    <p class="reading"><span>{title}</span><b>{dials.plan.reading(dial)}</b></p>
    <button disabled={projector.is_racing} aria-label={less} on.click={dials.nudge(dial, -@sense)}>
      <Icon name={if dial == :heading { icons.arrow_up_right } else { icons.minus }}/>
    </button>
    <input
      type="range"
      aria-label={title}
      aria-valuetext={dials.plan.reading(dial)}
      disabled={projector.is_racing}
      min={dial.range().0}
      max={dial.range().1}
      value={@position}
      on.input={dials.turn(dial, @sense * value)}
    />
    <button disabled={projector.is_racing} aria-label={more} on.click={dials.nudge(dial, @sense)}>
      <Icon name={if dial == :heading { icons.arrow_down_right } else { icons.plus }}/>
    </button>
    <small>children()</small>
  </div>
}
