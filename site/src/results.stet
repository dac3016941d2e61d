// The photo finish and the report, which cover the toy once a race is over.
import browser
import ./art/photo
import ./card
import ./dials
import ./game
import ./prizes { Prizes }
import ./projector
import ./report { Report }
import ./sending { SendButton }
import ./shield
import ./venue { Venue }

pub view Results() {
  live words = Report(game.fixture.course, dials.plan)

  <section class="results" class.counts={projector.footage.counts()} aria-label="Photo finish">
    <figure>
      <canvas
        id="photo"
        width={photo.frame.width}
        height={photo.frame.height}
        role="img"
        aria-label="Photo finish. {@words.finding}"
        on.mount={
          if element.get_context("2d") is some(pen) {
            photo.draw(pen, game.fixture.course, projector.footage)
          }
        }
      ></canvas>
      <figcaption>"Photo finish"</figcaption>
    </figure>
    <div class="report">
      <p class="stamp">
        if projector.footage.counts() { "The race counts" } else { "No race" }
      </p>
      <h3>{@words.headline}</h3>
      <p class="finding">{@words.finding}</p>
      <p class="advice">{@words.advice}</p>
      if projector.footage.counts() { <Prizes won={projector.prizes} label="Won in this race"/> }
      <div class="row">
        if projector.footage.counts() and game.venue is :event(number) and number < card.count {
          <button class="primary" on.click={leave_for(:event(number + 1), event)}>
            "Next event"
          </button>
        }
        <button on.click={leave_for(game.venue, event)}>"Try again"</button>
        if game.venue is :event(_) {
          <CopyLink/>
        } else {
          <SendButton label="Copy link" dials={dials.plan}/>
        }
      </div>
    </div>
  </section>
}

view CopyLink() {
  var was_copied: Bool? = none

  <button on.click={@was_copied = await Clipboard.write(window.location.href)}>
    match @was_copied {
      none => "Copy link"
      some(true) => "Copied"
      some(false) => "Copy it from the address bar"
    }
  </button>
}

// The button that was pressed is about to go, so the focus needs somewhere else to be.
fn leave_for(next: Venue, click: PointerEvent) {
  shield.raise(click)
  game.enter(next)
  Window.focus("release")
}
