// The three things that the player chooses before a race.
pub const max_clicks = 24
pub const max_heading = 15
pub const max_grip = 20

pub type Clicks = Int where 1 <= it <= max_clicks

// Degrees to the bird's left of straight ahead.
pub type Heading = Int where -max_heading <= it <= max_heading

pub type Grip = Int where 1 <= it <= max_grip

pub data Plan { clicks: Clicks, heading: Heading, grip: Grip }
