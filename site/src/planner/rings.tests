import ../helpers as page_helpers { row_of }
import ./helpers { draw_roster, field_at, is_inside_rim, middle }

test "everyone is inside the rim, and nobody covers anyone else" {
  for id, place in places {
    expect place.x.hypot(place.y) < rim - 20.0
    for other in places[..id] { expect place.distance(other) > 42.0 }
  }
}

test "within the limit, no dot touches another, on any roster" (seed: u64) {
  dots = lay_out(draw_roster(seed, 3, 12))
  for id, dot in dots {
    for other in dots[..id] { expect dot.distance(other) > 42.0 }
  }
}

test "however crowded, each dot is inside the rim and its wedge, on its own spot" (seed: u64) {
  members = draw_roster(seed, each(1, 20), each(0, 1, 30))
  dots = lay_out(members)
  for id, dot in dots {
    expect is_inside_rim(dot) and field_at(dot) == members[id].field
    expect not dots[..id].has(dot)
  }
}

test "graduates are nearest the middle, and a field's earlier classes lie farther out" (seed: u64) {
  members = draw_roster(seed, each(3, 8), each(12, 20))
  radii = lay_out(members).map(dot => dot.distance(middle))
  for inner, one in members {
    for outer, other in members {
      is_nearer = if one.is_graduate() == other.is_graduate() {
        one.field == other.field and one.class_year > other.class_year
      } else {
        one.is_graduate()
      }

      if is_nearer { expect radii[inner] < radii[outer] }
    }
  }
}

test "the order of the rows moves no dot" (seed: u64) {
  members = draw_roster(seed, 4, 16)
  expect lay_out(members.reversed()) == lay_out(members).reversed()
}

// With seat_in_order's claims, this covers every roster that's within the limit.
test "the seats of all the wedges are apart, and the heart has just the graduates' seats" {
  expect graduates_band.zigzag.size >= 3 and jobs_band.zigzag.size >= 12
  var seats = List<Point>()
  for band in [graduates_band, jobs_band] {
    for field in Field.all {
      for seat in 0..band.zigzag.size {
        place = band.place_of(field, seat, band.zigzag.size)
        expect is_inside_rim(place) and field_at(place) == field
        expect (place.distance(middle) < heart) == (band == graduates_band)
        for other in seats { expect place.distance(other) > 42.0 }
        seats.push(place)
      }
    }
  }
}

test "a dot with room to spare is near its class's ring, and the rings follow the roster" {
  classes: List<u16> = [2026, 2020, 2000, 1980, 1960]
  members = classes.map(class_year => Member { ..alumni.members[row_of("Nell")], class_year })
  rings = rings_for(members)
  expect rings.map(ring => ring.year) == [1960, 1980, 2000, 2020]
  for at, dot in lay_out(members)[1..].reversed() {
    expect (dot.distance(middle) - rings[at].radius).abs() < 10.0
  }

  expect year_rings.map(ring => ring.year) == [2000, 2010, 2020]
}

test "no roster has more than four rings, or one outside the rim" (seed: u64) {
  rings = rings_for(draw_roster(seed, 1, 1))
  expect rings.size <= 4 and rings.all(ring => heart < ring.radius < rim)
}
