// The stewards' inspection of a made course, in which they try every plan.
import ./film { Film }
import ./layout { Layout }
import ./plan { Plan, max_clicks, max_grip, max_heading }
import ./rosettes { Rosette }

const headings = 2 * max_heading + 1
pub const plan_count = max_clicks * max_grip * headings

// The plans are tried in the order that breaks a tie.
fn plan_at(turn: Int) -> Plan {
  Plan {
    clicks: turn / (max_grip * headings) + 1,
    grip: turn / headings % max_grip + 1,
    heading: max_heading - turn % headings,
  }
}

spec fn turn_of(plan: Plan) -> Int {
  620 * (plan.clicks - 1) + 31 * (plan.grip - 1) + 15 - plan.heading
}

pub proof fn tries_every_plan_once(plan: Plan, turn: Int) {
  claim plan_count == 14_880 and 0 <= turn_of(plan) < plan_count
  claim if 0 <= turn < plan_count { (plan_at(turn) == plan) == (turn == turn_of(plan)) }
}

// Ties go to fewest clicks, then loosest grip, then furthest left.
pub proof fn breaks_ties_in_order(a: Plan, b: Plan) {
  claim (turn_of(a) < turn_of(b))
    == if a.clicks != b.clicks {
      a.clicks < b.clicks
    } else if a.grip != b.grip {
      a.grip < b.grip
    } else {
      a.heading > b.heading
    }
}

// What has been found in the first `tried` plans. It carries its course, so that it can't be taken
// for another's.
pub type Inspection {
  pub readonly layout: Layout,
  pub readonly tried: Size = 0,
  pub readonly reunions: Int = 0,
  pub readonly bullseyes: Int = 0,
  pub readonly rings: Int = 0,
  pub readonly tip: Plan? = none,
  // How many rosettes the tip wins.
  most: Int = 0,
}
  claim @tried <= plan_count

  // Each count is exact.
  claim @reunions == winners_among(@layout, @tried, :reunion)
  claim @bullseyes == winners_among(@layout, @tried, :bullseye)
  claim @rings == winners_among(@layout, @tried, :ring)

  // No plan wins more than the tip, and none that comes before it wins as much.
  claim every turn in 0..@tried { prizes(@layout, plan_at(turn)).size <= @most }
  claim match @tip {
    none => @most == 0
    some(best) => @most > 0
      and prizes(@layout, best).size == @most
      and every turn in 0..turn_of(best) { prizes(@layout, plan_at(turn)).size < @most }
  }

spec fn winners_among(layout: Layout, tried: Int, rosette: Rosette) -> Int {
  range_list(0, tried).count(turn => prizes(layout, plan_at(turn)).has(rosette))
}

pub fn Inspection.new(layout: Layout) -> Inspection { Inspection { layout } }

pub fn Inspection.is_done(self) -> Bool { @tried == plan_count }

pub fn Inspection.winners(self, rosette: Rosette) -> Int {
  match rosette {
    :reunion => @reunions
    :bullseye => @bullseyes
    :ring => @rings
  }
}

// The inspection after `batch` more plans, or as many as are left.
pub fn Inspection.continued(self, batch: Size) -> Inspection {
  claim result.layout == @layout and result.tried == min(@tried + batch, plan_count)

  var next = self
  for done in 0..batch {
    invariant next.layout == @layout and next.tried == min(@tried + done, plan_count)

    if not next.is_done() { next.try_next_plan() }
  }

  next
}

fn Inspection.try_next_plan(edit self) {
  require not @is_done()

  plan = plan_at(@tried)
  won = prizes(@layout, plan)
  @tried += 1
  if won.has(:reunion) { @reunions += 1 }
  if won.has(:bullseye) { @bullseyes += 1 }
  if won.has(:ring) { @rings += 1 }
  if won.size > @most { (@tip, @most) = (plan, won.size) }
}

fn prizes(layout: Layout, plan: Plan) -> List<Rosette> {
  rosettes.earned(Film(layout.course(), plan), layout.ring())
}
