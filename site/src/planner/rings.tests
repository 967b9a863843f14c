import ./helpers { draw_roster, field_at, is_inside_rim, middle }

test "everyone is inside the rim, and nobody covers anyone else" {
  for id, place in places {
    expect place.x.hypot(place.y) < rim - 20.0
    for other in places[..id] { expect place.distance(other) > 42.0 }
  }
}

test "within the limit, no dot touches another, on any roster" (seed: u64) {
  dots = lay_out(draw_roster(seed, 3, 12))
  for id, dot in dots {
    for other in dots[..id] { expect dot.distance(other) > 42.0 }
  }
}

test "however crowded, each dot is inside the rim and its wedge, on its own spot" (seed: u64) {
  members = draw_roster(seed, each(1, 20), each(0, 1, 30))
  dots = lay_out(members)
  for id, dot in dots {
    expect is_inside_rim(dot) and field_at(dot) == members[id].field
    expect not dots[..id].has(dot)
  }
}

test "graduates are nearest the middle, and a field's earlier classes lie farther out" (seed: u64) {
  members = draw_roster(seed, each(3, 8), each(12, 20))
  radii = lay_out(members).map(dot => dot.distance(middle))
  for inner, one in members {
    for outer, other in members {
      is_nearer = if one.is_graduate() == other.is_graduate() {
        one.field == other.field and one.class_year > other.class_year
      } else {
        one.is_graduate()
      }

      if is_nearer { expect radii[inner] < radii[outer] }
    }
  }
}

test "the order of the rows moves no dot" (seed: u64) {
  members = draw_roster(seed, 4, 16)
  expect lay_out(members.reversed()) == lay_out(members).reversed()
}
