// Finds the chain whose weakest link is the strongest.
//
// For any floor, a breadth-first search finds the shortest chain that has no link below it. The
// answer is that chain for the highest floor that has one.
import ./network { MemberId }
import ./ties { full_strength }

// `spare` is how many more requests each member may be sent, so 0 keeps them out of the chain.
pub data Search {
  strengths: List<List<Int>>,
  spare: List<Int>,
  is_target: List<Bool>,
  seeker: MemberId,
  max_go_betweens: u8,
}
  where seeker < spare.size
    and is_target.size == spare.size
    and strengths.size == spare.size
    and every row in strengths { row.size == spare.size }

// How far a target may be. A chain has a hop to each go-between, and one more to its target.
fn Search.reach(self) -> Int { Int(@max_go_betweens) + 1 }

fn Search.can_hop(self, from: MemberId, to: MemberId, floor: Int) -> Bool {
  @spare[to] > 0 and @strengths[from][to] >= floor
}

// A walk from anyone to a target, with no link below the floor.
pub spec fn Search.leads_to_target(self, chain: [MemberId], floor: Int) -> Bool {
  chain.size >= 1
    and (every member in chain { member < @spare.size })
    and (every at in 1..chain.size { @can_hop(chain[at - 1], chain[at], floor) })
    and @is_target[chain[chain.size - 1]]
}

pub spec fn Search.allows(self, chain: [MemberId], floor: Int) -> Bool {
  @leads_to_target(chain, floor) and chain[0] == @seeker and chain.size <= @max_go_betweens + 2
}

pub fn Search.strongest_chain(self) -> List<MemberId>? {
  claim if result is some(best) { @allows(best, 1) and has_no_repeats(best) }

  // Whatever floor any other chain stays above, this one does too.
  claim every other: List<MemberId> {
    every floor in 1..=full_strength {
      if @allows(other, floor) { result is some(best) and @allows(best, floor) }
    }
  }

  // If another chain is as strong, it's no shorter.
  claim every other: List<MemberId> {
    every floor in 1..=full_strength {
      if @allows(other, floor) and result is some(best) {
        best.size <= other.size or (floor < full_strength and @allows(best, floor + 1))
      }
    }
  }

  var best = try @shortest_chain(1)
  var reached = 1, too_high = full_strength + 1
  while too_high - reached > 1 {
    invariant 1 <= reached < too_high <= full_strength + 1
    invariant @allows(best, reached) and has_no_repeats(best)

    // It's the shortest at its floor, so it's the shortest of the strongest once the loop ends.
    invariant every other: List<MemberId> {
      if @allows(other, reached) { best.size <= other.size }
    }

    invariant too_high > full_strength
      or every other: List<MemberId> { not @allows(other, too_high) }

    floor = (reached + too_high) / 2
    if @shortest_chain(floor) is some(chain) {
      (best, reached) = (chain, floor)
    } else {
      too_high = floor
    }
  }

  best
}

pub spec fn has_no_repeats(chain: [MemberId]) -> Bool {
  every later in 0..chain.size {
    every earlier in 0..later { chain[earlier] != chain[later] }
  }
}

fn Search.shortest_chain(self, floor: Int) -> List<MemberId>? {
  claim if result is some(chain) { @allows(chain, floor) and has_no_repeats(chain) }
  claim every other: List<MemberId> {
    if @allows(other, floor) { result is some(chain) and chain.size <= other.size }
  }

  hops = @hops_to_target(floor)
  prove every other: List<MemberId> {
    if @leads_to_target(other, floor) { hops[other[0]] < other.size }
  } by {
    no_walk_is_shorter(self, hops, other, floor)
  }

  if hops[@seeker] > @reach() { return none }
  var chain: List<MemberId> = [@seeker], last = @seeker
  while hops[last] > 0 {
    invariant chain.size >= 1 and chain[0] == @seeker and chain[chain.size - 1] == last
    invariant every at in 0..chain.size {
      chain[at] < @spare.size and hops[chain[at]] == hops[@seeker] - at
    }

    invariant every at in 1..chain.size { @can_hop(chain[at - 1], chain[at], floor) }

    last = @next_helper(last, hops[last], hops, floor) else return none
    chain.push(last)
  }

  chain
}

// Picks someone whom `from` could ask, in order to reach a target in `distance` hops. Any of them
// would do, so it spreads the work by taking whoever has the most to spare.
fn Search.next_helper(self, from: MemberId, distance: Int, hops: [Int], floor: Int) -> MemberId? {
  proved require from < @spare.size and hops.size == @spare.size
  claim match result {
    some(to) => to < hops.size and hops[to] == distance - 1 and @can_hop(from, to, floor)
    none => every to in 0..hops.size {
      not (hops[to] == distance - 1 and @can_hop(from, to, floor))
    }
  }

  var choices = List<MemberId>()
  for to in 0..hops.size {
    if hops[to] == distance - 1 and @can_hop(from, to, floor) { choices.push(to) }
  }

  choices.min_by(to => (-@spare[to], -@strengths[from][to]))
}

// `hops` is right for everyone who is within `depth` hops of a target, and is one more than that
// for the rest.
spec fn Search.is_measured(self, hops: [Int], floor: Int, depth: Int) -> Bool {
  hops.size == @spare.size
    and (every from in 0..hops.size {
      0 <= hops[from] <= depth + 1 and (hops[from] == 0) == @is_target[from]
    })
    and (every from in 0..hops.size {
      every to in 0..hops.size {
        if @can_hop(from, to, floor) { hops[from] <= hops[to] + 1 }
      }
    })
    and every from in 0..hops.size {
      if 1 <= hops[from] <= depth {
        any to in 0..hops.size { hops[to] == hops[from] - 1 and @can_hop(from, to, floor) }
      }
    }
}

fn Search.hops_to_target(self, floor: Int) -> List<Int> {
  claim @is_measured(result, floor, @reach())

  var hops = @is_target.map(is_target => if is_target { 0 } else { 1 })
  for depth in 0..@reach() { hops = @measure_to(depth + 1, hops, floor) }

  hops
}

fn Search.measure_to(self, depth: Int, hops: [Int], floor: Int) -> List<Int> {
  proved require depth >= 1 and @is_measured(hops, floor, depth - 1)
  claim @is_measured(result, floor, depth)

  List.filled_by(hops.size, from => {
    is_farther = hops[from] == depth and @next_helper(from, depth, hops, floor) is none
    if is_farther { depth + 1 } else { hops[from] }
  })
}

proof fn no_walk_is_shorter(search: Search, hops: [Int], chain: [MemberId], floor: Int) {
  require search.is_measured(hops, floor, search.reach())
  claim if search.leads_to_target(chain, floor) { hops[chain[0]] < chain.size }

  if chain.size > 1 { no_walk_is_shorter(search, hops, chain[1..], floor) }
}
