// The marks that help the player to plan.
import browser
import ../film { Film }
import ../forecast { Forecast }
import ../space { Point }
import ./ink { Pen, Spot }
import ./lettering { Tag }

pub fn draw_route(pen: Pen, forecast: Forecast) {
  ink.dashed(pen, forecast.route.map(ink.spot_below), "#a8502f", 2.5, 10, 9)
}

pub fn draw_flight(pen: Pen, forecast: Forecast, shown_width: F64) {
  arc = forecast.flight.map(ink.spot_of)
  ink.dashed(pen, arc, ink.cream, 8, 0.1, 13)
  ink.dashed(pen, arc, ink.red, 5, 0.1, 13)
  if forecast.collision is some(place) {
    cross(pen, ink.spot_of(place))
  } else if forecast.flight.last() is some(place) {
    plumb_line(pen, place, ink.red)
  }

  // The strings go first, so that none crosses another tag's figure.
  tags = lettering.tags(forecast, shown_width)
  for tag in tags {
    width = 1.5 * tag.size / lettering.usual_tag_size
    ink.line(pen, [ink.spot_below(tag.jolt.place), tag.knot], ink.black, width)
  }

  for tag in tags { draw_tag(pen, tag) }
}

// The line that the jockey has drawn through the air, up to a tick.
pub fn draw_trail(pen: Pen, film: Film, tick: Int) {
  for race in film.frames[..tick + 1] {
    if race.is_flying() and race.tick % 4 == 0 {
      ink.disc(pen, ink.spot_of(race.jockey_place()), 2.2, "white", edge: 0.5)
    }
  }
}

// Shows which part of the track a place in the air is over.
pub fn plumb_line(pen: Pen, place: Point, color: Str) {
  ink.dashed(pen, [ink.spot_of(place), ink.spot_below(place)], color, 1.2, 3, 5)
  ink.on_ground(pen, place, () => {
    ink.circle(pen, (0.0, 0.0), 12)
    ink.stroke(pen, color, 2.5)
  })
}

fn cross(pen: Pen, at: Spot) {
  ink.disc(pen, at, 12, ink.cream, edge: 1.5)
  for slope in [-5.5, 5.5] {
    ink.line(pen, [(at.0 - 5.5, at.1 - slope), (at.0 + 5.5, at.1 + slope)], ink.red, 3.5)
  }
}

fn draw_tag(pen: Pen, tag: Tag) {
  // The tag has the same figure as the note under the grip's dial.
  claim any ink.write(_, words, _, _, _) returned _ { words == "jolt {tag.jolt.figure()}" }

  (paper, text) = if tag.jolt.throws_him { (ink.red, ink.cream) } else { (ink.cream, ink.black) }
  scale = tag.size / lettering.usual_tag_size
  middle = (tag.corner.0 + tag.extent.0 / 2.0, tag.corner.1 + tag.extent.1 / 2.0 + scale)
  ink.box(pen, tag.corner, tag.extent, 6.0 * scale, paper, edge: 1.2 * scale)
  ink.write(pen, "jolt {tag.jolt.figure()}", middle, tag.size, text)
}
