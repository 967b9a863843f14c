// The routes that are offered for a graduate's wish.
import ./ledger { Ledger }
import ./network { Field, MemberId, Network }
import ./search { Search, has_no_repeats }
import ./ties { full_strength, were_together }

pub type Goal = anyone_in(Field) | person(MemberId)

pub data Wish { seeker: MemberId, goal: Goal, max_hops: u8, sparing: MemberId? = none }

// Why a route is on offer. The last two compare it with the strongest.
pub type Merit = strongest | shorter | spares(MemberId)

pub data Route { chain: List<MemberId>, weakest: Int, merit: Merit }

const max_routes = 4

pub fn Goal.is_met_by(self, network: Network, id: MemberId) -> Bool {
  require id < network.members.size
  claim result == match self {
    :anyone_in(field) => network.members[id].field == field and network.members[id].job is not none
    :person(wanted) => id == wanted
  }

  match self {
    :anyone_in(field) => network.members[id].works_in(field)
    :person(wanted) => id == wanted
  }
}

fn is_target(network: Network, ledger: Ledger, wish: Wish, id: MemberId) -> Bool {
  require id < network.members.size

  id != wish.seeker
    and wish.goal.is_met_by(network, id)
    and not ledger.is_meeting(wish.seeker, id)
    and not ledger.is_pursuing(wish.seeker, id)
}

// A chain grants a wish if it leads from the seeker to someone whom they hope to meet, each helper
// was in a group with the person before them, and no helper has opted out, has nothing left
// or has said no for the seeker.
pub spec fn grants(network: Network, ledger: Ledger, wish: Wish, chain: [MemberId]) -> Bool {
  2 <= chain.size <= wish.max_hops + 1
    and (every id in chain { id < network.members.size })
    and chain[0] == wish.seeker
    and chain[chain.size - 1] != wish.seeker
    and wish.goal.is_met_by(network, chain[chain.size - 1])
    and not ledger.is_meeting(wish.seeker, chain[chain.size - 1])
    and not ledger.is_pursuing(wish.seeker, chain[chain.size - 1])
    and every at in 1..chain.size {
      were_together(network.members[chain[at - 1]].stints, network.members[chain[at]].stints)
        and ledger.can_ask_for(wish.seeker, chain[at])
        and wish.sparing != chain[at]
    }
}

pub fn weakest_link(network: Network, chain: [MemberId]) -> Int {
  require every id in chain { id < network.members.size }
  claim result <= full_strength
  claim every at in 1..chain.size { result <= network.strengths[chain[at - 1]][chain[at]] }
  claim chain.size < 2
    or any at in 1..chain.size { result == network.strengths[chain[at - 1]][chain[at]] }

  var weakest = full_strength
  for at in 1..chain.size {
    invariant if at == 1 {
      weakest == full_strength
    } else {
      any done in 1..at { weakest == network.strengths[chain[done - 1]][chain[done]] }
    }

    weakest = min(weakest, network.strengths[chain[at - 1]][chain[at]])
  }

  weakest
}

fn search_for(network: Network, ledger: Ledger, wish: Wish, take spare: List<Int>) -> Search {
  Search {
    strengths: network.strengths,
    spare,
    is_target: network.ids().map(id => is_target(network, ledger, wish, id)),
    seeker: wish.seeker,
    max_hops: wish.max_hops,
  }
}

fn best_chain(network: Network, ledger: Ledger, wish: Wish) -> List<MemberId>? {
  require wish.seeker < network.members.size
  claim if result is some(best) { grants(network, ledger, wish, best) and has_no_repeats(best) }
  claim every other: List<MemberId> {
    if grants(network, ledger, wish, other) {
      result is some(best) and weakest_link(network, best) >= weakest_link(network, other)
    }
  }

  claim every other: List<MemberId> {
    if grants(network, ledger, wish, other) and result is some(best) {
      weakest_link(network, best) > weakest_link(network, other) or best.size <= other.size
    }
  }

  spare = network.ids().map(id => if ledger.can_ask_for(wish.seeker, id) and wish.sparing != id {
    ledger.left(id)
  } else {
    0
  })

  search = search_for(network, ledger, wish, spare)
  prove every other: List<MemberId> {
    if grants(network, ledger, wish, other) {
      1 <= weakest_link(network, other) <= full_strength
        and search.allows(other, weakest_link(network, other))
    }
  }

  search.strongest_chain()
}

spec fn is_alternative(route: Route, strongest: [MemberId]) -> Bool {
  match route.merit {
    :strongest => false
    :shorter => route.chain.size < strongest.size
    :spares(helper) => strongest.has(helper) and not route.chain.has(helper)
  }
}

// Returns the strongest route, and then a few that are shorter or that spare one of its helpers.
pub fn find_routes(network: Network, ledger: Ledger, wish: Wish) -> List<Route> {
  require wish.seeker < network.members.size and wish.sparing is none
  claim every route in result {
    grants(network, ledger, wish, route.chain)
      and route.weakest == weakest_link(network, route.chain)
  }

  // Nobody is offered a route that the ledger would then refuse.
  claim every route in result { ledger.can_draft(route.chain) }

  // If there's any way at all then a route is offered, and no way is stronger than the first.
  claim every other: List<MemberId> {
    if grants(network, ledger, wish, other) {
      result.size > 0 and result[0].weakest >= weakest_link(network, other)
    }
  }

  // No way that's as strong as the first is shorter.
  claim every other: List<MemberId> {
    if grants(network, ledger, wish, other) {
      result[0].weakest > weakest_link(network, other) or result[0].chain.size <= other.size
    }
  }

  // Each route is what its label says.
  claim result.size <= 4
  claim every at, route in result {
    if at == 0 { route.merit == :strongest } else { is_alternative(route, result[0].chain) }
  }

  best = best_chain(network, ledger, wish) else return []
  var others = List<Route>()
  for merit in [Merit.shorter] + best[1..].map(helper => Merit.spares(helper)) {
    invariant every route in others { is_alternative(route, best) }

    narrower = match merit {
      :spares(helper) => Wish { ..wish, sparing: helper }
      else => Wish { ..wish, max_hops: u8(best.size - 2) }
    }

    chain = best_chain(network, ledger, narrower) else continue
    if others.any(route => route.chain == chain) { continue }
    others.push(Route { weakest: weakest_link(network, chain), chain, merit })
  }

  others.truncate(max_routes - 1)
  others.sort_by(route => (-route.weakest, route.chain.size))
  [Route { weakest: weakest_link(network, best), chain: best, merit: :strongest }] + others
}

// The route that would beat all those on offer if everyone could be asked, if there is one. It
// explains a detour, and is never offered.
pub fn route_forgone(network: Network, ledger: Ledger, wish: Wish, to_beat: Int) -> Route? {
  // Those who really can be asked get more, so that they're preferred when it makes no odds.
  spare = network.ids().map(id => if ledger.can_ask_for(wish.seeker, id) { 2 } else { 1 })
  chain = try search_for(network, ledger, wish, spare).strongest_chain()
  weakest = weakest_link(network, chain)
  if weakest > to_beat { Route { chain, weakest, merit: :strongest } } else { none }
}
