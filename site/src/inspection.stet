// The stewards' inspection of a made course, in which they try every plan.
import ./film { Film }
import ./layout { Layout }
import ./plan { Plan, max_clicks, max_grip, max_heading }
import ./rosettes { Rosette }

const headings = 2 * max_heading + 1
pub const plan_count = max_clicks * max_grip * headings

// The plans are tried in the order that breaks a tie.
fn plan_at(turn: Int) -> Plan {
  Plan {
    clicks: turn / (max_grip * headings) + 1,
    grip: turn / headings % max_grip + 1,
    heading: max_heading - turn % headings,
  }
}

// What has been found in the first `tried` plans. It carries its course, so that it can't be taken
// for another's.
pub type Inspection {
  pub readonly layout: Layout,
  pub readonly tried: Size = 0,
  pub readonly reunions: Int = 0,
  pub readonly bullseyes: Int = 0,
  pub readonly rings: Int = 0,
  pub readonly tip: Plan? = none,
  // How many rosettes the tip wins.
  most: Int = 0,
}

pub fn Inspection.new(layout: Layout) -> Inspection { Inspection { layout } }

pub fn Inspection.is_done(self) -> Bool { @tried == plan_count }

pub fn Inspection.winners(self, rosette: Rosette) -> Int {
  match rosette {
    :reunion => @reunions
    :bullseye => @bullseyes
    :ring => @rings
  }
}

// The inspection after `batch` more plans, or as many as are left.
pub fn Inspection.continued(self, batch: Size) -> Inspection {
  var next = self
  for _ in 0..batch {
    if not next.is_done() { next.try_next_plan() }
  }

  next
}

fn Inspection.try_next_plan(edit self) {
  plan = plan_at(@tried)
  won = prizes(@layout, plan)
  @tried += 1
  if won.has(:reunion) { @reunions += 1 }
  if won.has(:bullseye) { @bullseyes += 1 }
  if won.has(:ring) { @rings += 1 }
  if won.size > @most { (@tip, @most) = (plan, won.size) }
}

fn prizes(layout: Layout, plan: Plan) -> List<Rosette> {
  rosettes.earned(Film(layout.course(), plan), layout.ring())
}
