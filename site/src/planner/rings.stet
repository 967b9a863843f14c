// Where things go on the map. It's laid out like the rings of a tree, with the recent graduates at
// the heart, each earlier class farther out, and a wedge for each field.
import ../college/larkfield { alumni }
import ../rules/network { Field, Member, MemberId }

pub data Point { x: F64, y: F64 }

pub const rim = 378.0

const heart = 64.0
const latest_class = 2025
const wedge = 360.0 / F64(Field.all.size)

// A field's members zigzag by these angles, so that close classes don't cover each other.
const zigzag = [-7.0, 11.0, -14.0, 2.0, 14.0, -11.0, 7.0, -5.0]

pub const places = lay_out(alumni.members)

// Angles are in degrees, clockwise from the top.
pub fn polar(radius: F64, angle: F64) -> Point {
  Point { x: radius * angle.to_radians().sin(), y: -radius * angle.to_radians().cos() }
}

pub fn Point.text(self) -> Text { "{@x.to_fixed(1)} {@y.to_fixed(1)}" }

pub fn Point.distance(self, other: Point) -> F64 { (@x - other.x).hypot(@y - other.y) }

pub fn angle_of(field: Field) -> F64 { (F64(Int(field)) + 0.5) * wedge }

// The square root gives more room to the recent classes, which have the most members.
pub fn radius_of(class_year: Int) -> F64 { 75.0 + 48.0 * F64(latest_class - class_year).sqrt() }

pub fn lay_out(members: [Member]) -> List<Point> {
  List.filled_by(members.size, id => place_of(members, id))
}

fn place_of(members: [Member], id: MemberId) -> Point {
  one = members[id]
  if one.is_graduate() { return polar(heart, angle_of(one.field)) }
  rank = members[..id].count(other => other.works_in(one.field))
  polar(radius_of(one.class_year), angle_of(one.field) + zigzag[rank % zigzag.size])
}

pub fn rim_path(field: Field) -> Text {
  reach = wedge / 2.0 - 0.8
  (start, end) = (polar(rim, angle_of(field) - reach), polar(rim, angle_of(field) + reach))
  "M {start.text()} A {rim} {rim} 0 0 1 {end.text()}"
}

pub fn wedge_path(field: Field) -> Text { "{rim_path(field)} L 0 0 Z" }

// A field's name lies along the rim, and is turned over in the lower half so that it can be read.
pub fn label_transform(field: Field) -> Text {
  angle = angle_of(field)
  turn = if 90.0 < angle < 270.0 { angle - 180.0 } else { angle }
  "translate({polar(rim + 19.0, angle).text()}) rotate({turn})"
}
