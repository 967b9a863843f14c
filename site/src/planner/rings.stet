// Where things go on the map. It's laid out like the rings of a tree, with the recent graduates at
// the heart, each earlier class farther out, and a wedge for each field.
import ../college/larkfield { alumni, member }
import ../rules/network { Field, MemberId }

pub data Point { x: F64, y: F64 }

pub const rim = 378.0

const heart = 64.0
const latest_class = 2025
const wedge = 360.0 / F64(Field.all.size)

// A field's members zigzag by these angles, so that close classes don't cover each other.
const zigzag = [-7.0, 11.0, -14.0, 2.0, 14.0, -11.0, 7.0, -5.0]

pub const places = alumni.ids().map(id => place_of(id))

// Angles are in degrees, clockwise from the top.
pub fn polar(radius: F64, angle: F64) -> Point {
  Point { x: radius * angle.to_radians().sin(), y: -radius * angle.to_radians().cos() }
}

pub fn Point.text(self) -> Text { "{@x.to_fixed(1)} {@y.to_fixed(1)}" }

pub fn angle_of(field: Field) -> F64 { (F64(Int(field)) + 0.5) * wedge }

// The square root gives more room to the recent classes, which have the most members.
pub fn radius_of(class_year: Int) -> F64 { 75.0 + 48.0 * F64(latest_class - class_year).sqrt() }

fn place_of(id: MemberId) -> Point {
  one = member(id)
  if one.is_graduate() { return polar(heart, angle_of(one.field)) }
  rank = alumni.members[..id].count(other => other.works_in(one.field))
  polar(radius_of(one.class_year), angle_of(one.field) + zigzag[rank % zigzag.size])
}

// A link bows to one side, and is the same curve whichever way it's followed. A short one bows
// more for its length, so that its score clears the two dots. `share` is how far to go from the
// straight line toward the curve's control point.
fn bow(from: MemberId, to: MemberId, share: F64) -> Point {
  (a, b) = (places[min(from, to)], places[max(from, to)])
  (across, down) = (b.x - a.x, b.y - a.y)
  bend = share * max(0.2, 80.0 / across.hypot(down))
  Point { x: a.x + across / 2.0 + down * bend, y: a.y + down / 2.0 - across * bend }
}

pub fn link_path(from: MemberId, to: MemberId) -> Text {
  "M {places[from].text()} Q {bow(from, to, 1.0).text()} {places[to].text()}"
}

pub fn link_middle(from: MemberId, to: MemberId) -> Point { bow(from, to, 0.5) }

// A name goes above its dot, unless the chain's lines mostly leave that way.
pub fn name_place(chain: [MemberId], at: Size) -> Point {
  place = places[chain[at]]
  var downward = 0.0
  for beside in [at - 1, at + 1] {
    pull = bow(chain[at], chain.get(beside) else continue, 1.0)
    downward += (pull.y - place.y) / (pull.x - place.x).hypot(pull.y - place.y)
  }

  Point { ..place, y: place.y + if downward < 0.0 { 32.0 } else { -32.0 } }
}

pub fn rim_path(field: Field) -> Text {
  reach = wedge / 2.0 - 0.8
  (start, end) = (polar(rim, angle_of(field) - reach), polar(rim, angle_of(field) + reach))
  "M {start.text()} A {rim} {rim} 0 0 1 {end.text()}"
}

pub fn wedge_path(field: Field) -> Text { "{rim_path(field)} L 0 0 Z" }

// A field's name lies along the rim, and is turned over in the lower half so that it can be read.
pub fn label_transform(field: Field) -> Text {
  angle = angle_of(field)
  turn = if 90.0 < angle < 270.0 { angle - 180.0 } else { angle }
  "translate({polar(rim + 19.0, angle).text()}) rotate({turn})"
}
