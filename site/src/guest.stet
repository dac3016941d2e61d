// The last course that this tab was sent, which stays on the card while the player is elsewhere.
import storage
import ./dials
import ./game
import ./invitation { Invitation }

// It's kept as its link, so that it's checked again as it's read.
live link = storage.slot(
  "ostrich-guest",
  "",
  area: :session,
  shows_notice: false,
  on.outside_change: game.reopen(),
)

pub live last: Invitation? = if invitation.read(@link.value) is :accepted(sent, _) {
  sent
} else {
  none
}

// The same, for the guest event itself, which can't be entered without one.
pub live on_show = @last else panic("the guest event has a course")

pub fn welcome(sent: Invitation) { @link.set(Str(sent.link(none)).trim_prefix("?")) }

// If there was no room to save this guest, dials that are saved later would go to the one before.
task retry_saving {
  run while @link.has_failed
  restart on dials.plan

  @link.set(@link.value)
}
