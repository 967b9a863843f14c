import ../college/larkfield { alumni, graduates, opening_ledger }
import ../rules/network { Field }
import ../rules/routes { Wish, find_routes }
import ./rings { places }

test "no leg of an opening route passes behind another of its people" {
  wish = Wish {
    seeker: graduates[each(0..8)],
    goal: :anyone_in(Field.all[each(0..8)]),
    max_hops: 4,
  }

  for route in find_routes(alumni, opening_ledger, wish) {
    stops = route.chain.map(id => places[id])
    for leg in legs_of(stops) {
      others = stops.filter(dot => dot != leg.start and dot != leg.end)
      expect room_between([leg], others) > 24
    }
  }
}
