// A made course as it's sent to a friend, and the link that holds it:
//
//     ?title=Ducks&tip=17.6.10&course=bump.1150.5.150.-150_fence.980.150_ring.850.30.250
//
// The ring's height comes last. Without its last digit it's too low, so a link that's cut short
// anywhere is refused.
import unicode
import url
import ./film { Film }
import ./layout { Layout }
import ./piece { Kind, Piece }
import ./plan { Dial, Plan }

pub const max_title = 40
pub const untitled = "A friend's course"

pub type Title = Text where it.char_count() <= max_title

// Only one of these can be written as a link, or be read from one.
pub type Invitation {
  pub readonly title: Title,
  pub readonly layout: Layout,
  pub readonly tip: Plan,
}
  // Its course can be won.
  claim Film(@layout.course(), @tip).counts()

pub fn Invitation.of(title: Title, layout: Layout, tip: Plan) -> Invitation? {
  claim (result is not none) == Film(layout.course(), tip).counts()
  claim if result is some(made) { made.layout == layout and made.tip == tip }

  if not Film(layout.course(), tip).counts() { return none }
  Invitation { title: if unicode.trim(title).is_empty() { untitled } else { title }, layout, tip }
}

pub fn Invitation.link(self, dials: Plan?) -> Href {
  tip = "{@tip.clicks}.{@tip.heading}.{@tip.grip}"
  course = @layout.pieces.map(write_piece).join("_")
  set = dials else return "?title={@title}&tip={tip}&course={course}"
  "?title={@title}&clicks={set.clicks}&heading={set.heading}&grip={set.grip}&tip={tip}&course={course}"
}

fn write_piece(it: Piece) -> Text {
  figures = it.kind.figures().map(figure => "{it.setting(figure)}").join(".")
  "{if it.is_blue { "blue-" } else { "" }}{it.kind.name}.{figures}"
}

pub type Reading = no_course | refused | accepted(Invitation, dials: Plan?)

// `query` is what follows a link's question mark.
pub fn read(query: Str) -> Reading {
  if ["title", "tip", "course"].all(name => url.find_param(query, name) is none) {
    return :no_course
  }

  invitation = read_invitation(query) else return :refused
  settings = Dial.all.filter_map(dial => url.find_param(query, dial.name))
  if settings.is_empty() { return :accepted(invitation, dials: none) }
  dials = Plan.read(settings) else return :refused
  :accepted(invitation, dials: dials)
}

fn read_invitation(query: Str) -> Invitation? {
  // `find_param` would make do with a broken escape.
  if query.percent_decode() is none { return none }

  title = try Title.of(try url.find_param(query, "title"))
  tip = try Plan.read(parts(try url.find_param(query, "tip"), '.'))
  var pieces = List<Piece>()
  for text in parts(try url.find_param(query, "course"), '_') { pieces.push(try read_piece(text)) }
  Invitation.of(title, try Layout.of(pieces.sorted_by(it => Int(it.kind))), tip)
}

fn parts(text: Str, mark: Ascii) -> List<Text> { text.split(mark).list().map(part => "{part}") }

fn read_piece(text: Str) -> Piece? {
  words = parts(text.trim_prefix("blue-"), '.')
  kind = try Kind.from_name(words[0])
  if words.size != 1 + kind.figures().size { return none }

  var found = Piece { kind, is_blue: text.starts_with("blue-") }
  for i, figure in kind.figures() {
    // A number that's too large for this is beyond every limit, and could overflow a sum.
    setting = try i16.of(try words[i + 1].to_int())
    found = found.forced(figure, setting)
  }

  found
}
