// The buttons that copy a made course's link, or say why there's none.
import browser
import ./game
import ./guest
import ./invitation { Invitation }
import ./plan { Plan }
import ./projector
import ./workshop

pub view PostOffice() {
  <section class="office" aria-label="Sending">
    <label>
      "Title"
      <input
        placeholder={invitation.untitled}
        disabled={projector.is_racing}
        value={workshop.draft.title[..]}
        on.input={workshop.retitle(value)}
        on.focus={workshop.close_undo_step()}
      />
    </label>
    <SendButton label="Send this course" dials={none}/>
  </section>
}

pub view SendButton(label: Str, dials: Plan?) {
  var was_copied: Bool? = none

  live offer: Invitation? = if game.venue == :guest { guest.last } else { workshop.offer }
  live link = @offer.map(sent => sent.link(dials))

  task forget_last_press {
    restart on @offer, workshop.draft

    @was_copied = none
  }

  fn send() {
    @was_copied = if @link is some(query) { await Clipboard.write(in_full(query)) } else { false }
  }

  <button on.click={await send()}>
    if @was_copied == true { "Copied" } else { {label} }
  </button>
  if @was_copied == false {
    <p class="unsent" role="alert">
      match (@link, workshop.inspection) {
        (some(query), _) => {
          "This browser wouldn't copy it, so copy the address of "
          <a href={query} target="_blank">"this link"</a> "."
        }
        (none, none) => "It needs an inspection first. Call the stewards."
        (none, some(found))
          if not found.is_done() => "The stewards haven't finished their inspection."
        (none, some(_)) => "This course can't be won, so it can't be sent."
      }
    </p>
  }
}

fn in_full(query: Href) -> Text { "{window.origin}{window.location.pathname}{Str(query)}" }
