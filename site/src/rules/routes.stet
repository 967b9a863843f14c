// The routes that are offered for a graduate's wish.
import ./ledger { Ledger, Yes }
import ./network { Field, MemberId, Network }
import ./search { Search, has_no_repeats }
import ./ties { full_strength, were_together }

pub type Goal = anyone_in(Field) | person(MemberId)

// `from` is the yes that the routes carry on from, if they do.
pub data Wish {
  seeker: MemberId,
  goal: Goal,
  max_go_betweens: u8,
  sparing: MemberId? = none,
  from: Yes? = none,
}

// Hops count from 1. The one to someone who has already said yes needs no tie, and has no score.
pub fn Wish.first_scored_hop(self) -> Size {
  if @from is none { 1 } else { 2 }
}

// Whom the wish carries on from, if it names a yes and the ledger has such a yes.
pub fn Wish.helper_in(self, ledger: Ledger) -> MemberId? { ledger.giver_of(try @from, @seeker) }

// Why a route is on offer. The last two compare it with the strongest.
pub type Merit = strongest | shorter | spares(MemberId)

pub data Route { chain: List<MemberId>, weakest: Int, merit: Merit }

const max_routes = 4

pub fn Goal.is_met_by(self, network: Network, id: MemberId) -> Bool {
  require id < network.members.size
  claim result == match self {
    :anyone_in(field) => network.members[id].field == field and network.members[id].job is not none
    :person(wanted) => id == wanted
  }

  match self {
    :anyone_in(field) => network.members[id].works_in(field)
    :person(wanted) => id == wanted
  }
}

fn is_target(network: Network, ledger: Ledger, wish: Wish, id: MemberId) -> Bool {
  require id < network.members.size

  id != wish.seeker
    and wish.goal.is_met_by(network, id)
    and not ledger.is_meeting(wish.seeker, id)
    and not ledger.is_pursuing(wish.seeker, id)
    and not (wish.from is some(yes) and ledger.has_helped_with(yes, id))
}

// The chain goes straight to whoever gave the yes, and on to someone else. It never comes back to
// the seeker, or to anyone who said yes in that introduction.
spec fn carries_on(ledger: Ledger, yes: Yes, chain: [MemberId]) -> Bool {
  chain.size >= 3 and ledger.giver_of(yes, chain[0]) == chain[1] and every at in 1..chain.size {
    chain[at] != chain[0] and (at == 1 or not ledger.has_helped_with(yes, chain[at]))
  }
}

// A chain grants a wish if it leads from the seeker to someone whom they hope to meet, each helper
// was in a group with the person before them, and no helper has opted out, has nothing left or has
// said no for the seeker. Someone whose yes it carries on from needs no group.
pub spec fn grants(network: Network, ledger: Ledger, wish: Wish, chain: [MemberId]) -> Bool {
  2 <= chain.size <= wish.max_go_betweens + 2
    and (every id in chain { id < network.members.size })
    and chain[0] == wish.seeker
    and chain[chain.size - 1] != wish.seeker
    and wish.goal.is_met_by(network, chain[chain.size - 1])
    and not ledger.is_meeting(wish.seeker, chain[chain.size - 1])
    and not ledger.is_pursuing(wish.seeker, chain[chain.size - 1])
    and (if wish.from is some(yes) { carries_on(ledger, yes, chain) })
    and every at in 1..chain.size {
      ((at == 1 and wish.from is not none)
          or were_together(
            network.members[chain[at - 1]].stints,
            network.members[chain[at]].stints,
          ))
        and ledger.can_ask_for(wish.seeker, chain[at])
        and wish.sparing != chain[at]
    }
}

pub fn weakest_link(network: Network, wish: Wish, chain: [MemberId]) -> Int {
  require every id in chain { id < network.members.size }
  claim result <= full_strength
  spec first = if wish.from is none { 1 } else { 2 }
  claim every at in first..chain.size { result <= network.strengths[chain[at - 1]][chain[at]] }
  claim chain.size <= first
    or any at in first..chain.size { result == network.strengths[chain[at - 1]][chain[at]] }

  var weakest = full_strength
  for at in wish.first_scored_hop()..chain.size {
    invariant if at == first {
      weakest == full_strength
    } else {
      any done in first..at { weakest == network.strengths[chain[done - 1]][chain[done]] }
    }

    weakest = min(weakest, network.strengths[chain[at - 1]][chain[at]])
  }

  weakest
}

// In carrying on, the seeker's one link is to whoever gave the yes, and is never the weakest.
// Nobody else's leads to her, or to anyone who said yes in that introduction.
fn strengths_for(network: Network, ledger: Ledger, wish: Wish) -> List<List<Int>> {
  claim are_strengths_for(result, network, ledger, wish)

  yes = wish.from else return network.strengths
  count = network.members.size
  giver = ledger.giver_of(yes, wish.seeker)
  is_behind = List.filled_by(count, id => id == wish.seeker or ledger.has_helped_with(yes, id))
  List.filled_by(count, from => List.filled_by(count, to => {
    if from == wish.seeker {
      if giver == to { full_strength } else { 0 }
    } else if is_behind[to] {
      0
    } else {
      network.strengths[from][to]
    }
  }))
}

fn search_for(network: Network, ledger: Ledger, wish: Wish, take spare: List<Int>) -> Search {
  Search {
    strengths: strengths_for(network, ledger, wish),
    spare,
    is_target: network.ids().map(id => is_target(network, ledger, wish, id)),
    seeker: wish.seeker,
    max_go_betweens: wish.max_go_betweens,
  }
}

fn best_chain(network: Network, ledger: Ledger, wish: Wish) -> List<MemberId>? {
  require wish.seeker < network.members.size
  claim if result is some(best) { grants(network, ledger, wish, best) and has_no_repeats(best) }
  claim every other: List<MemberId> {
    if grants(network, ledger, wish, other) {
      result is some(best)
        and weakest_link(network, wish, best) >= weakest_link(network, wish, other)
    }
  }

  claim every other: List<MemberId> {
    if grants(network, ledger, wish, other) and result is some(best) {
      weakest_link(network, wish, best) > weakest_link(network, wish, other)
        or best.size <= other.size
    }
  }

  spare = network.ids().map(id => if ledger.can_ask_for(wish.seeker, id) and wish.sparing != id {
    ledger.left(id)
  } else {
    0
  })

  search = search_for(network, ledger, wish, spare)
  prove is_search_for(search, network, ledger, wish)
  prove every other: List<MemberId> {
    if grants(network, ledger, wish, other) {
      1 <= weakest_link(network, wish, other) <= full_strength
        and search.allows(other, weakest_link(network, wish, other))
    }
  }

  found = try search.strongest_chain()
  proof what_is_allowed_is_granted(search, network, ledger, wish, found)
  found
}

spec fn are_strengths_for(
  strengths: [List<Int>],
  network: Network,
  ledger: Ledger,
  wish: Wish,
) -> Bool {
  count = network.members.size
  strengths.size == count
    and (every row in strengths { row.size == count })
    and every from in 0..count {
      every to in 0..count {
        strengths[from][to] == match wish.from {
          some(yes) if from == wish.seeker => if ledger.giver_of(yes, from) == to {
            full_strength
          } else {
            0
          }
          some(yes) if to == wish.seeker or ledger.has_helped_with(yes, to) => 0
          else => network.strengths[from][to]
        }
      }
    }
}

spec fn is_search_for(search: Search, network: Network, ledger: Ledger, wish: Wish) -> Bool {
  (search.seeker, search.max_go_betweens) == (wish.seeker, wish.max_go_betweens)
    and are_strengths_for(search.strengths, network, ledger, wish)
    and every id in 0..network.members.size {
      search.is_target[id] == is_target(network, ledger, wish, id)
        and (search.spare[id] > 0) == (ledger.can_ask_for(wish.seeker, id) and wish.sparing != id)
    }
}

// What the search finds grants the wish, and is as strong as the search took it to be.
proof fn what_is_allowed_is_granted(
  search: Search,
  network: Network,
  ledger: Ledger,
  wish: Wish,
  chain: [MemberId],
) {
  require is_search_for(search, network, ledger, wish)
  require search.allows(chain, 1) and has_no_repeats(chain)
  claim grants(network, ledger, wish, chain)
  claim every floor in 1..=full_strength {
    search.allows(chain, floor) == (weakest_link(network, wish, chain) >= floor)
  }

  prove every at in 1..chain.size {
    chain[at] != wish.seeker and search.strengths[chain[at - 1]][chain[at]] >= 1
  }

  if wish.from is some(yes) {
    prove ledger.giver_of(yes, wish.seeker) == chain[1] and ledger.has_helped_with(yes, chain[1])
    prove search.strengths[chain[0]][chain[1]] == full_strength
    prove carries_on(ledger, yes, chain)
    prove every at in 2..chain.size {
      search.strengths[chain[at - 1]][chain[at]] == network.strengths[chain[at - 1]][chain[at]]
    }
  } else {
    prove every at in 1..chain.size {
      search.strengths[chain[at - 1]][chain[at]] == network.strengths[chain[at - 1]][chain[at]]
    }
  }
}

spec fn is_alternative(route: Route, strongest: [MemberId]) -> Bool {
  match route.merit {
    :strongest => false
    :shorter => route.chain.size < strongest.size
    :spares(helper) => strongest.has(helper) and not route.chain.has(helper)
  }
}

// Returns the strongest route, and then a few that are shorter or that spare one of its helpers.
pub fn find_routes(network: Network, ledger: Ledger, wish: Wish) -> List<Route> {
  require wish.seeker < network.members.size and wish.sparing is none
  claim every route in result {
    grants(network, ledger, wish, route.chain)
      and route.weakest == weakest_link(network, wish, route.chain)
  }

  // Nobody is offered a route that the ledger would then refuse.
  claim every route in result { ledger.can_draft(route.chain, from: wish.from) }

  // If there's any way at all then a route is offered, and no way is stronger than the first.
  claim every other: List<MemberId> {
    if grants(network, ledger, wish, other) {
      result.size > 0 and result[0].weakest >= weakest_link(network, wish, other)
    }
  }

  // No way that's as strong as the first is shorter.
  claim every other: List<MemberId> {
    if grants(network, ledger, wish, other) {
      result[0].weakest > weakest_link(network, wish, other) or result[0].chain.size <= other.size
    }
  }

  // Each route is what its label says.
  claim result.size <= 4
  claim every at, route in result {
    if at == 0 { route.merit == :strongest } else { is_alternative(route, result[0].chain) }
  }

  best = best_chain(network, ledger, wish) else return []
  go_betweens = best.size - 2
  var others = List<Route>()
  for merit in [Merit.shorter] + best[1..].map(helper => Merit.spares(helper)) {
    invariant every route in others { is_alternative(route, best) }

    narrower = match merit {
      :spares(helper) => Wish { ..wish, sparing: helper }
      _ if go_betweens == 0 => continue
      else => Wish { ..wish, max_go_betweens: u8(go_betweens - 1) }
    }

    chain = best_chain(network, ledger, narrower) else continue
    if others.any(route => route.chain == chain) { continue }
    others.push(Route { weakest: weakest_link(network, wish, chain), chain, merit })
  }

  others.truncate(max_routes - 1)
  others.sort_by(route => (-route.weakest, route.chain.size))
  [Route { weakest: weakest_link(network, wish, best), chain: best, merit: :strongest }] + others
}

// The route that would beat all those on offer if everyone could be asked, if there is one. It
// explains a detour, and is never offered.
pub fn route_forgone(network: Network, ledger: Ledger, wish: Wish, to_beat: Int) -> Route? {
  // Those who really can be asked get more, so that they're preferred when it makes no odds.
  spare = network.ids().map(id => if ledger.can_ask_for(wish.seeker, id) { 2 } else { 1 })
  chain = try search_for(network, ledger, wish, spare).strongest_chain()
  weakest = weakest_link(network, wish, chain)
  if weakest > to_beat { Route { chain, weakest, merit: :strongest } } else { none }
}
