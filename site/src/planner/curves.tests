import random
import ../college/larkfield { alumni, graduates, fresh_ledger }
import ../rules/network { Field }
import ../rules/routes { Wish, find_routes }
import ./helpers { draw_roster, is_in_picture }
import ./rings { lay_out, places, polar }

test "no leg of a route in a fresh term passes behind another of its people" {
  wish = Wish {
    seeker: graduates[each(0..8)],
    goal: :anyone_in(Field.all[each(0..8)]),
    max_go_betweens: 3,
  }

  for route in find_routes(alumni, fresh_ledger, wish) {
    stops = route.chain.map(id => places[id])
    for leg in legs_of(stops) {
      others = stops.filter(dot => dot != leg.start and dot != leg.end)
      expect room_between([leg], others) > 24
    }
  }
}

// Half of the chains keep to one field, where the dots are closest.
test "on any roster, any chain is drawn inside the picture, with its names" (seed: u64) {
  members = draw_roster(seed, each(3, 15), each(12, 20))
  dots = lay_out(members)
  var rng = random.new(seed), ids = List.filled_by(members.size, id => id)
  for round in 0..4 {
    rng.shuffle(edit ids)
    chain = ids.filter(id => round % 2 == 0 or members[id].field == members[ids[0]].field)
    stops = chain[..min(chain.size, 2 + rng.below(6))].map(id => dots[id])
    legs = legs_of(stops)
    expect name_places(stops, legs).all(place => is_in_picture(place))
    for leg in legs {
      for step in 0..=20 { expect is_in_picture(leg.at(F64(step) / 20.0)) }
    }
  }
}

test "a name isn't put behind a neighbor on its route, whichever side that's on" {
  angle = F64(each(0..24)) * 15.0
  stops = [polar(0.0, 0.0), polar(43.0, angle), polar(200.0, angle + each(-120.0, 0.0, 120.0))]
  names = name_places(stops, legs_of(stops))
  for (name, dot) in [(names[0], stops[1]), (names[1], stops[0])] {
    expect (name.x - dot.x).abs() > 40.0 or (name.y - dot.y).abs() > 27.0
  }
}

test "a score slides no farther than it has to, and keeps off the names and the other scores" {
  middle = Point { x: 0.0, y: 0.0 }
  line = Curve {
    start: Point { x: -250.0, y: 0.0 },
    control: middle,
    end: Point { x: 250.0, y: 0.0 },
  }

  beside = Point { x: -6.0, y: 0.0 }
  expect score_places([line], [], []) == [middle]
  expect score_places([line], [beside], [])[0].x.round() == 30.0
  expect score_places([line], [], [beside])[0].x.round() == 45.0
  expect score_places([line, line], [], [])[1].x.abs().round() == 25.0
}

test "on each route in a fresh term, a score is on its line, and clears the dots if there's room" {
  wish = Wish {
    seeker: graduates[each(0..8)],
    goal: :anyone_in(Field.all[each(0..8)]),
    max_go_betweens: 3,
  }

  for route in find_routes(alumni, fresh_ledger, wish) {
    stops = route.chain.map(id => places[id])
    legs = legs_of(stops)
    names = name_places(stops, legs)
    for at, score in score_places(legs, places, names) {
      line = List.filled_by(101, step => legs[at].at(F64(step) / 100.0))
      clear = line.filter(place => places.all(dot => dot.distance(place) >= 32.0))
      expect line.has(score) and (clear.is_empty() or clear.has(score))
      expect names.all(name => (name.x - score.x).abs() > 34.0 or (name.y - score.y).abs() > 18.0)
    }
  }
}
