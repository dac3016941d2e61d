import ./card
import ./made

pub const ducks_title = "Zoë's <b>ducks</b> & 100% mud?"
const ducks_tip = Plan { clicks: 17, heading: 6, grip: 10 }

// Links that have been sent have to go on working, so these are written out.
pub const ducks_query = "title=Zo%C3%AB%27s%20%3Cb%3Educks%3C%2Fb%3E%20%26%20100%25%20mud%3F&tip=17.6.10&course=bump.1150.5.150.-150_fence.980.150_puddle.700.40.120_puddle.450.40.100_ring.850.30.250"

pub const blue_query = "title=Blue&tip=17.12.8&course=bump.1120.4.150.25_fence.990.140_fence.370.105_haystack.490.75.75.95_blue-awning.780.85.190.100.155_ring.845.105.190"

// Two courses that differ only in their titles and their fences.
pub const course_a = "title=A&tip=17.6.10&course=bump.1150.5.150.-150_fence.980.150_puddle.700.40.120_puddle.450.40.100_ring.850.30.250"
pub const course_b = "title=B&tip=17.6.10&course=bump.1150.5.150.-150_fence.980.145_puddle.700.40.120_puddle.450.40.100_ring.850.30.250"

fn ducks(title: Title) -> Invitation {
  Invitation.of(title, made.duck_pond(), ducks_tip) else panic("the tip counts")
}

fn query_of(sent: Invitation, dials: Plan?) -> Text { Str(sent.link(dials)).trim_prefix("?") }

test "a link holds the title, the tip and the course" {
  expect query_of(ducks(ducks_title), none) == ducks_query
  expect read(ducks_query) == :accepted(ducks(ducks_title), dials: none)
}

test "a link reads back as it was sent, with any title and any dials" (
  number: card.Number,
  title: Title,
  dials: Plan?,
) {
  sent = Invitation.of(title, layout.of_event(number), card.tip_for(card.fixture(number)))
    else panic("the tip counts")
  expect read(query_of(sent, dials)) == :accepted(sent, dials: dials)
}

test "a blank title is sent as a friend's course, and any other as it is" {
  expect ducks(each("", "   ", "\u{3000}")).title == "A friend's course"
  expect ducks(" a  b ").title == " a  b "
}

test "a title may have 40 characters, however many bytes they take" {
  rest = ducks_query.cut('&').1 else panic("there's more than a title")
  expect read("title={"%F0%9F%A6%86".repeat(40)}&{rest}") is :accepted(_, _)
  expect read("title={"a".repeat(41)}&{rest}") == :refused
}

test "a link that's cut short anywhere is refused" {
  query = query_of(ducks(ducks_title), each(none, some(ducks_tip)))
  for size in "title".size..query.size { expect read(query.first_bytes(size)) == :refused }
}

test "a link that breaks a limit, can't be read, or has a tip that doesn't count is refused" {
  for (part, spoiled) in [
    ("_ring", "_puddle.100.150.40_puddle.100.150.40_ring"),
    ("fence.980.150", "fence.980.205"),
    ("fence.980.150", "fence.980.149"),
    ("fence.980.150", "fence.980.150.5"),
    ("fence", "blue-fence"),
    ("fence", "hedge"),
    ("_ring", "__ring"),
    ("_ring", "_ring.850.30.250_ring"),
    ("ring.850.30", "ring.1205.30"),
    ("ring.850.30", "ring.850.155"),
    ("5.150.-150", "5.9223372036854775807.-9223372036854775807"),
    ("%C3%AB", "%C3"),
    ("17.6.10", "1.0.20"),
    ("17.6.10", "25.6.10"),
    ("&tip", "&clicks=25&heading=0&grip=6&tip"),
    ("&tip", "&clicks=20&tip"),
  ] {
    expect read(ducks_query.replace(part, spoiled)) == :refused
  }
}

test "no tip opens a course that can't be won" (tip: Plan) {
  expect Invitation.of("", made.with_hay_at(none), tip) is none
  course = "bump.1100.4.150.-150_fence.920.110_ring.800.-15.190"
  expect read("title=x&tip={tip.clicks}.{tip.heading}.{tip.grip}&course={course}") == :refused
}

expect read("") == :no_course and read("event=3&clicks=16&heading=-8&grip=13") == :no_course
