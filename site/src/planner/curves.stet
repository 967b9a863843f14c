// The lines on the map, and where a route's names and scores go among them.
import ./rings { Point, rim }

pub data Curve { start: Point, control: Point, end: Point }

// A route's leg tries these bends in order, and takes the first that's roomy enough.
const bends = [1.0, -1.0, 1.6, -1.6, 2.4, -2.4]
const enough_room = 50.0

// How far a score and a dot reach from their middles.
const score_reach = 11.0
const dot_reach = 21.0

// A short link bows more for its length, so that its score clears the two dots.
pub fn curve_between(start: Point, end: Point, bend: F64 = 1.0) -> Curve {
  (across, down) = (end.x - start.x, end.y - start.y)
  bow = bend * max(0.2, 70.0 / start.distance(end))
  control = Point { x: start.x + across / 2.0 + down * bow, y: start.y + down / 2.0 - across * bow }
  Curve { start, control, end }
}

pub fn Curve.path(self) -> Text { "M {@start.text()} Q {@control.text()} {@end.text()}" }

// `along` goes from 0 at the start to 1 at the end.
pub fn Curve.at(self, along: F64) -> Point {
  blend(blend(@start, @control, along), blend(@control, @end, along), along)
}

fn blend(from: Point, to: Point, along: F64) -> Point {
  Point { x: from.x + (to.x - from.x) * along, y: from.y + (to.y - from.y) * along }
}

// How near the curves come to the points. Anything over `enough_room` counts the same.
fn room_between(curves: [Curve], points: [Point]) -> Int {
  var room = enough_room
  for curve in curves {
    for step in 0..=40 {
      for point in points { room = min(room, curve.at(F64(step) / 40.0).distance(point)) }
    }
  }

  room.round().to_int() else panic("a distance on the map is a small number")
}

// Each leg bends away from the route's other people, or it would seem to stop at them.
pub fn legs_of(stops: [Point]) -> List<Curve> {
  var legs = List<Curve>()
  for at in 1..stops.size {
    (from, to) = (stops[at - 1], stops[at])
    others = stops.filter(stop => stop != from and stop != to)
    roomiest = bends
      .map(bend => curve_between(from, to, bend: bend))
      .filter(curve => curve.at(0.5).distance(Point { x: 0.0, y: 0.0 }) < rim)
      .min_by(curve => -room_between([curve], others))
    legs.push(roomiest else panic("a bend toward the middle stays on the map"))
  }

  legs
}

// A name goes above its dot, unless fewer of the route's dots would hide it below, or there's more
// room there.
pub fn name_places(stops: [Point], legs: [Curve]) -> List<Point> {
  stops.map(stop => {
    [-32.0, 32.0]
        .map(down => Point { x: stop.x, y: stop.y + down })
        .min_by(name => (stops.count(dot => hides(dot, name)), -room_between(legs, [name])))
      else panic("there are two sides")
  })
}

fn hides(dot: Point, name: Point) -> Bool {
  (dot.x - name.x).abs() < 50.0 and (dot.y - name.y).abs() < 30.0
}

// A score that covers a dot makes it look like a stop. So each slides from the middle of its leg to
// the nearest place that's clear of the dots, or else to the roomiest. Among such places, it keeps
// away from the names and the other scores.
pub fn score_places(legs: [Curve], dots: [Point], names: [Point]) -> List<Point> {
  var scores = List<Point>()
  for leg in legs {
    best = List.filled_by(101, step => F64(step) / 100.0).min_by(along => {
      place = leg.at(along)
      is_hidden = names.any(name => hides(place, name))
        or scores.any(other => other.distance(place) < 2.0 * score_reach)
      (overlap_at(place, dots), is_hidden, (along - 0.5).abs())
    })

    scores.push(leg.at(best else panic("a leg has a middle")))
  }

  scores
}

// How far a score here would reach into the nearest dot.
fn overlap_at(place: Point, dots: [Point]) -> F64 {
  var overlap = 0.0
  for dot in dots {
    overlap = max(overlap, score_reach + dot_reach - place.distance(dot))
  }

  overlap
}
