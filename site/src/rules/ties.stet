// Who is tied to whom, and how strongly.
import ./years { Years, span_of }

pub table Kind | label: Str | plural: Str {
  class        | "Class"    | "Classes"
  club         | "Club"     | "Clubs"
  job          | "Job"      | "Jobs"
}

pub type Headcount = u32 where it >= 2

// `size` is how many people were in the group at a time, whether or not they joined the network.
pub data Group { key id: Text, name: Text, kind: Kind, size: Headcount }

// A run of years that one person spent in one group. They may have others there, which may overlap.
pub data Stint { group: Group, years: Years }

// Each year that two people spent in one group together, in order.
pub data Tie { group: Group, years: List<u16> } where 1 <= years.size <= 65536

pub const full_strength = 100

// About how many people someone gets to know in a year in any one group.
pub const met_each_year = 10

// Weighs the people whom there was time to get to know against the size of the group, and rounds
// up. When the two are equal, the tie is at half strength.
pub fn strength(size: Headcount, shared_years: Int) -> Int {
  require shared_years >= 1
  claim 1 <= result <= full_strength

  // It's the least whole number that isn't below 100 × 10y ÷ (10y + n).
  spec divisor = 10 * shared_years + size
  claim (result - 1) * divisor < 100 * 10 * shared_years <= result * divisor

  met = met_each_year * shared_years
  (full_strength * met).ceil_div(met + size)
}

pub proof fn more_years_never_weaken(size: Headcount, fewer: u16, more: u16) {
  require 1 <= fewer <= more
  claim strength(size, fewer) <= strength(size, more)
}

pub proof fn a_crowd_never_strengthens(smaller: Headcount, larger: Headcount, shared_years: u16) {
  require smaller <= larger and shared_years >= 1
  claim strength(larger, shared_years) <= strength(smaller, shared_years)
}

pub fn Tie.strength(self) -> Int { strength(@group.size, @years.size) }

// There's a group that both people were in during the same year.
pub spec fn were_together(ours: [Stint], theirs: [Stint]) -> Bool {
  any our in ours {
    any their in theirs {
      our.group.id == their.group.id
        and our.years.first <= their.years.last
        and their.years.first <= our.years.last
    }
  }
}

pub spec fn was_in(group: Group, year: Int, stints: [Stint]) -> Bool {
  any stint in stints {
    stint.group.id == group.id and stint.years.first <= year <= stint.years.last
  }
}

spec fn count_shared(group: Group, ours: [Stint], theirs: [Stint], before: Int) -> Int {
  range_list(0, before).count(year => was_in(group, year, ours) and was_in(group, year, theirs))
}

// What a group scores, for every year that both people were in it. Any year fits in a u16.
pub spec fn score_in(group: Group, ours: [Stint], theirs: [Stint]) -> Int {
  shared = count_shared(group, ours, theirs, 65536)
  if shared >= 1 { strength(group.size, shared) } else { 0 }
}

// No group scores more, and some group scores just that, unless it's 0.
pub spec fn is_best_score(score: Int, ours: [Stint], theirs: [Stint]) -> Bool {
  (every our in ours { score_in(our.group, ours, theirs) <= score })
    and (score == 0 or any our in ours { score_in(our.group, ours, theirs) == score })
}

// The tie gives each year that both people were in its group, once, and no other.
pub spec fn is_tie_of(tie: Tie, ours: [Stint], theirs: [Stint]) -> Bool {
  (every at in 1..tie.years.size { tie.years[at - 1] < tie.years[at] }) and every year: u16 {
    tie.years.has(year) == (was_in(tie.group, year, ours) and was_in(tie.group, year, theirs))
  }
}

fn runs_in(group: Group, stints: [Stint]) -> List<Years> {
  claim every year: Int {
    was_in(group, year, stints) == any run in result { run.has(year) }
  }

  stints.filter(stint => stint.group.id == group.id).map(stint => stint.years)
}

// Each year that someone was in a group, once and in order, however their stints overlap.
pub fn years_in(group: Group, stints: [Stint]) -> List<u16> {
  claim every year: u16 { result.has(year) == was_in(group, year, stints) }
  claim result.is_empty() == every stint in stints { stint.group.id != group.id }

  // Any stint has a year.
  prove every stint in stints {
    if stint.group.id == group.id { was_in(group, stint.years.first, stints) }
  }

  runs = runs_in(group, stints)
  span = span_of(runs) else return []
  var years = List<u16>()
  for year in Int(span.first)..=Int(span.last) {
    invariant every done: u16 {
      years.has(done) == (done < year and was_in(group, done, stints))
    }

    if runs.any(run => run.has(year)) { years.push(u16(year)) }
  }

  years
}

proof fn none_shared_later(group: Group, ours: [Stint], theirs: [Stint], from: Int, to: Int) {
  require 0 <= from <= to
  require every year in from..to {
    not (was_in(group, year, ours) and was_in(group, year, theirs))
  }

  claim count_shared(group, ours, theirs, to) == count_shared(group, ours, theirs, from)

  if from < to { none_shared_later(group, ours, theirs, from, to - 1) }
}

// Every screen gets its ties from here, so that a tie has one score.
pub fn tie_in(group: Group, ours: [Stint], theirs: [Stint]) -> Tie? {
  claim (result?.strength() else 0) == score_in(group, ours, theirs)
  claim if result is some(tie) {
    tie.group == group and is_tie_of(tie, ours, theirs)
  } else {
    every year: u16 {
      not (was_in(group, year, ours) and was_in(group, year, theirs))
    }
  }

  (our_runs, their_runs) = (runs_in(group, ours), runs_in(group, theirs))
  span = try (try span_of(our_runs)).overlap(try span_of(their_runs))
  var years = List<u16>()
  for year in Int(span.first)..=Int(span.last) {
    invariant years.size == count_shared(group, ours, theirs, year)
    invariant every at in 1..years.size { years[at - 1] < years[at] }
    invariant every done: u16 {
      years.has(done) == (done < year and was_in(group, done, ours) and was_in(group, done, theirs))
    }

    if our_runs.any(run => run.has(year)) and their_runs.any(run => run.has(year)) {
      years.push(u16(year))
    }
  }

  proof none_shared_later(group, ours, theirs, Int(span.last) + 1, 65536)
  if years.is_empty() { none } else { Tie { group, years } }
}

// Two people's link is as strong as their best tie, so a heap of lecture halls never adds up to a
// friendship.
pub fn best_tie(ours: [Stint], theirs: [Stint]) -> Tie? {
  claim (result is not none) == were_together(ours, theirs)

  // Nobody is ever reminded of a year that they didn't share.
  claim if result is some(best) { is_tie_of(best, ours, theirs) }
  claim if result is some(best) { best.strength() == score_in(best.group, ours, theirs) }
  claim is_best_score(result?.strength() else 0, ours, theirs)

  ties = ours.filter_map(our => tie_in(our.group, ours, theirs))

  // A shared year shows that two stints overlap, and two that overlap share the later start.
  prove every tie in ties {
    was_in(tie.group, tie.years[0], ours) and was_in(tie.group, tie.years[0], theirs)
  }

  prove every our in ours {
    every their in theirs {
      year = max(our.years.first, their.years.first)
      if was_in(our.group, year, ours) and was_in(our.group, year, theirs) { not ties.is_empty() }
    }
  }

  ties.max_by(tie => tie.strength())
}

pub table Warmth | label: Str {
  faint          | "Faint"
  familiar       | "Familiar"
  warm           | "Warm"
  close          | "Close"
}

pub table warmth(score: Int) -> Warmth {
  70..=100 => :close
  50..=69  => :warm
  25..=49  => :familiar
  else     => :faint
}
