// Who is tied to whom, and how strongly.
import ./years { Years }

pub table Kind | label: Str | plural: Str {
  class        | "Class"    | "Classes"
  club         | "Club"     | "Clubs"
  job          | "Job"      | "Jobs"
}

pub type Headcount = u32 where it >= 2

// `size` is how many people were in the group at a time, whether or not they joined the network.
pub data Group { key id: Text, name: Text, kind: Kind, size: Headcount }

// The years that one person spent in one group.
pub data Stint { group: Group, years: Years }

// The years that two people spent in one group together.
pub data Tie { group: Group, years: Years }

pub const full_strength = 100

// About how many people someone gets to know in a year in any one group.
pub const met_each_year = 10

// Weighs the people whom there was time to get to know against the size of the group, and rounds
// up. When the two are equal, the tie is at half strength.
pub fn strength(size: Headcount, shared_years: Int) -> Int {
  require shared_years >= 1
  claim 1 <= result <= full_strength

  // It's the least whole number that isn't below 100 × 10y ÷ (10y + n).
  spec divisor = 10 * shared_years + size
  claim (result - 1) * divisor < 100 * 10 * shared_years <= result * divisor

  met = met_each_year * shared_years
  (full_strength * met).ceil_div(met + size)
}

pub proof fn more_years_never_weaken(size: Headcount, fewer: u16, more: u16) {
  require 1 <= fewer <= more
  claim strength(size, fewer) <= strength(size, more)
}

pub proof fn a_crowd_never_strengthens(smaller: Headcount, larger: Headcount, shared_years: u16) {
  require smaller <= larger and shared_years >= 1
  claim strength(larger, shared_years) <= strength(smaller, shared_years)
}

pub fn Tie.strength(self) -> Int { strength(@group.size, @years.count()) }

// There's a group that both people were in during the same year.
pub spec fn were_together(ours: [Stint], theirs: [Stint]) -> Bool {
  any our in ours {
    any their in theirs {
      our.group.id == their.group.id
        and our.years.first <= their.years.last
        and their.years.first <= our.years.last
    }
  }
}

spec fn was_in(group: Group, year: Int, stints: [Stint]) -> Bool {
  any stint in stints {
    stint.group.id == group.id and stint.years.first <= year <= stint.years.last
  }
}

// What a group scores, for every year that both people were in it. Any year fits in a u16.
pub spec fn score_in(group: Group, ours: [Stint], theirs: [Stint]) -> Int {
  shared =
    range_list(0, 65536).count(year => was_in(group, year, ours) and was_in(group, year, theirs))
  if shared >= 1 { strength(group.size, shared) } else { 0 }
}

// No group scores more, and some group scores just that, unless it's 0.
pub spec fn is_best_score(score: Int, ours: [Stint], theirs: [Stint]) -> Bool {
  (every our in ours { score_in(our.group, ours, theirs) <= score })
    and (score == 0 or any our in ours { score_in(our.group, ours, theirs) == score })
}

// The person was in the tie's group for all of the tie's years.
pub spec fn was_there_for(tie: Tie, stints: [Stint]) -> Bool {
  any stint in stints {
    stint.group.id == tie.group.id
      and stint.years.first <= tie.years.first
      and tie.years.last <= stint.years.last
  }
}

// The tie has the group of these two stints, and all the years that they share.
spec fn is_tie_of(tie: Tie, our: Stint, their: Stint) -> Bool {
  our.group.id == their.group.id
    and tie.group == our.group
    and tie.years.first == max(our.years.first, their.years.first)
    and tie.years.last == min(our.years.last, their.years.last)
}

pub fn ties_between(ours: [Stint], theirs: [Stint]) -> List<Tie> {
  claim result.is_empty() == not were_together(ours, theirs)
  claim every tie in result { was_there_for(tie, ours) and was_there_for(tie, theirs) }
  claim every tie in result {
    any our in ours {
      any their in theirs { is_tie_of(tie, our, their) }
    }
  }

  claim every our in ours {
    every their in theirs {
      if were_together([our], [their]) {
        any tie in result { is_tie_of(tie, our, their) }
      }
    }
  }

  var ties = List<Tie>()
  for our in ours {
    for their in theirs {
      if our.group.id == their.group.id and our.years.overlap(their.years) is some(years) {
        ties.push(Tie { group: our.group, years })
      }
    }
  }

  ties
}

// Two people's link is as strong as their best tie, so a heap of lecture halls never adds up to a
// friendship.
pub fn best_tie(ours: [Stint], theirs: [Stint]) -> Tie? {
  claim (result is not none) == were_together(ours, theirs)

  // Nobody is ever reminded of a year that they didn't share.
  claim if result is some(best) { was_there_for(best, ours) and was_there_for(best, theirs) }
  claim if result is some(best) {
    every tie in ties_between(ours, theirs) { tie.strength() <= best.strength() }
  }

  claim if result is some(best) { is_best_score(best.strength(), ours, theirs) }

  ties_between(ours, theirs).max_by(tie => tie.strength())
}

pub table Warmth | label: Str {
  faint          | "Faint"
  familiar       | "Familiar"
  warm           | "Warm"
  close          | "Close"
}

pub table warmth(score: Int) -> Warmth {
  70..=100 => :close
  50..=69  => :warm
  25..=49  => :familiar
  else     => :faint
}
