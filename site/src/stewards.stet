// The stewards' office, where a made course is inspected.
import ./inspection { plan_count }
import ./rosettes { Rosette }
import ./workshop

pub view Stewards() {
  live is_at_work = workshop.inspection is some(found) and not found.is_done()

  <section class="office" aria-label="Inspection">
    <button aria-disabled={@is_at_work} on.click={workshop.call_stewards()}>
      "Call the stewards"
    </button>
    <p class="inspection" role="status">
      match workshop.inspection {
        none => "They try all {plan_count.with_commas()} plans, to see if it can be won."
        some(found) if not found.is_done() => "The stewards are at work."
        some(found) => {
          if found.tip is none { "This course can't be won. " } else { "Plans that win: " }
          {
            Rosette.all
              .map(rosette => "{rosette.title} {found.winners(rosette).with_commas()}")
              .join(", ")
          }
          "."
        }
      }
    </p>
    if @is_at_work and workshop.inspection is some(found) {
      <progress aria-label="Plans tried" max={plan_count} value={found.tried}></progress>
    }
  </section>
}
