// Where things go on the map. It's laid out like the rings of a tree, with the recent graduates at
// the heart, each earlier class farther out, and a wedge for each field.
import ../college/larkfield { alumni }
import ../rules/network { Field, Member }
import ../rules/years { Years, span_of }
import ./seating { seat_in_order }

pub data Point { x: F64, y: F64 }

pub const rim = 378.0
pub const heart = 148.0

const wedge = 360.0 / F64(Field.all.size)

// The part of the map between two circles. In each wedge it has a row of seats that leads outward,
// swinging as `zigzag` says between -1 and 1, which are `margin` from the wedge's edges. No dot
// touches another in these seats, and a field that needs more of them has them packed closer.
data Band { inner: F64, outer: F64, margin: F64, zigzag: List<F64> }

// A dot reaches 21 from its middle. The wider margin also leaves room for the rings' years.
const graduates_band = Band { inner: 58.0, outer: 128.0, margin: 21.5, zigzag: [0.0, 1.0, -1.0] }

const jobs_band = Band {
  inner: 168.0,
  outer: 354.0,
  margin: 31.0,
  zigzag: [1.0, -1.0, 0.1, 0.9, -1.0, -0.1, 1.0, 0.4, -0.5, -1.0, 0.0, 0.9, 0.4, -0.5],
}

// A dotted circle that marks a class.
pub data Ring { key year: Int, radius: F64 }

pub const places = lay_out(alumni.members)
pub const year_rings = rings_for(alumni.members)

// Angles are in degrees, clockwise from the top.
pub fn polar(radius: F64, angle: F64) -> Point {
  Point { x: radius * angle.to_radians().sin(), y: -radius * angle.to_radians().cos() }
}

pub fn Point.text(self) -> Text { "{@x.to_fixed(1)} {@y.to_fixed(1)}" }

pub fn Point.distance(self, other: Point) -> F64 { (@x - other.x).hypot(@y - other.y) }

pub fn angle_of(field: Field) -> F64 { (F64(Int(field)) + 0.5) * wedge }

// `depth` goes from 0 at the inner circle to 1 at the outer. The square root gives each part of
// that an equal area.
fn Band.radius_at(self, depth: F64) -> F64 {
  (@inner * @inner * (1.0 - depth) + @outer * @outer * depth).sqrt()
}

fn Band.place_of(self, field: Field, seat: Size, seat_count: Size) -> Point {
  radius = @radius_at(F64(seat) / F64(seat_count - 1))
  leeway = wedge / 2.0 - (@margin / radius).asin().to_degrees()
  polar(radius, angle_of(field) + leeway * @zigzag[seat % @zigzag.size])
}

fn classes_of(members: [Member]) -> Years? {
  span_of(members.map(one => Years { first: one.class_year, last: one.class_year }))
}

// The bands are stretched to fit the roster's classes, from the latest at 0 to the earliest at 1.
fn depth_of(class_year: Int, classes: Years) -> F64 {
  if classes.count() == 1 { return 0.0 }
  F64(classes.last - class_year) / F64(classes.count() - 1)
}

pub fn lay_out(members: [Member]) -> List<Point> {
  classes = classes_of(members) else return []
  members.map(one => place_of(one, members, classes))
}

// Each member has the seat that's nearest their class's ring, unless they have to make room.
fn place_of(one: Member, members: [Member], classes: Years) -> Point {
  band = if one.is_graduate() { graduates_band } else { jobs_band }
  peers = members
    .filter(other => other.field == one.field and other.is_graduate() == one.is_graduate())
    .sorted_by(peer => (-Int(peer.class_year), peer.name[..]))

  seat_count = max(band.zigzag.size, peers.size)
  wanted: List<Size> = peers.map(peer => {
    nearest = (depth_of(peer.class_year, classes) * F64(seat_count - 1)).round()
    nearest.to_int() else panic("a depth is from 0 to 1")
  })

  rank = peers.find(one) else panic("they're among their own peers")
  band.place_of(one.field, seat_in_order(wanted, seat_count)[rank], seat_count)
}

// Marks each decade, or only some if that would make more than four rings.
fn rings_for(members: [Member]) -> List<Ring> {
  classes = classes_of(members) else return []
  gap = 10 * classes.count().ceil_div(40)
  var rings = List<Ring>()
  for year in Int(classes.first)..=Int(classes.last) {
    if year % gap != 0 { continue }
    rings.push(Ring { year, radius: jobs_band.radius_at(depth_of(year, classes)) })
  }

  rings
}

pub fn rim_path(field: Field) -> Text {
  reach = wedge / 2.0 - 0.8
  (start, end) = (polar(rim, angle_of(field) - reach), polar(rim, angle_of(field) + reach))
  "M {start.text()} A {rim} {rim} 0 0 1 {end.text()}"
}

pub fn wedge_path(field: Field) -> Text { "{rim_path(field)} L 0 0 Z" }

// A field's name lies along the rim, and is turned over in the lower half so that it can be read.
pub fn label_transform(field: Field) -> Text {
  angle = angle_of(field)
  turn = if 90.0 < angle < 270.0 { angle - 180.0 } else { angle }
  "translate({polar(rim + 19.0, angle).text()}) rotate({turn})"
}
