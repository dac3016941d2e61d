// The three things that the player chooses before a race.
import json { Json }

pub const max_clicks = 24
pub const max_heading = 15
pub const max_grip = 20

pub type Clicks = Int where 1 <= it <= max_clicks

// Degrees to the bird's left of straight ahead.
pub type Heading = Int where -max_heading <= it <= max_heading

pub type Grip = Int where 1 <= it <= max_grip

pub data Plan { clicks: Clicks, heading: Heading, grip: Grip }
pub Plan is Json

pub type Dial = clicks | heading | grip

// Reads the clicks, the heading and the grip, in that order. Anyone could have typed them, so they
// give a plan only if all three are there, and are whole numbers in range.
pub fn Plan.read(settings: [Text]) -> Plan? {
  [clicks, heading, grip] = settings else return none
  Plan {
    clicks: try Clicks.of(try clicks.to_int()),
    heading: try Heading.of(try heading.to_int()),
    grip: try Grip.of(try grip.to_int()),
  }
}

pub table Dial.range(self) -> (Int, Int) {
  :clicks  => (1, max_clicks)
  :heading => (-max_heading, max_heading)
  :grip    => (1, max_grip)
}

pub fn Plan.setting(self, dial: Dial) -> Int {
  match dial {
    :clicks => @clicks
    :heading => @heading
    :grip => @grip
  }
}

pub fn Plan.can_raise(self, dial: Dial) -> Bool { @setting(dial) < dial.range().1 }

pub fn Plan.can_lower(self, dial: Dial) -> Bool { @setting(dial) > dial.range().0 }

// A dial that's turned too far stops at its end.
pub fn Plan.turned(self, dial: Dial, setting: Int) -> Plan {
  claim result.setting(dial) == setting.clamp(dial.range().0, dial.range().1)
  claim every other: Dial { other == dial or result.setting(other) == @setting(other) }

  (low, high) = dial.range()
  allowed = setting.clamp(low, high)
  match dial {
    :clicks => Plan { ..self, clicks: allowed }
    :heading => Plan { ..self, heading: allowed }
    :grip => Plan { ..self, grip: allowed }
  }
}

pub fn Plan.reading(self, dial: Dial) -> Text {
  match dial {
    :clicks => @clicks.with_noun("click", "clicks")
    :heading if @heading == 0 => "straight"
    :heading => "{@heading.abs()}° {if @heading > 0 { "left" } else { "right" }}"
    :grip => "{@grip}"
  }
}
