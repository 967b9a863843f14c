// The members, and the strength of the link between each pair of them.
import text_search
import ./ties {
  Group, Stint, Tie, best_tie, full_strength, is_best_score, is_tie_of, score_in, was_in,
  were_together, years_in,
}

pub table Field | label: Str {
  publishing    | "Publishing"
  film          | "Film"
  architecture  | "Architecture"
  software      | "Software"
  oceans        | "Ocean science"
  food          | "Food"
  medicine      | "Medicine"
  law           | "Law"
}

// A member's position in the network.
pub type MemberId = Size

// A recent graduate has no `job` yet, and their `field` is the one that they hope to enter.
// `topic` is what a graduate wants to learn, or what anyone else is glad to talk about.
pub data Member {
  name: Text,
  class_year: u16,
  field: Field,
  job: Text?,
  topic: Text,
  stints: List<Stint>,
}

pub fn Member.is_graduate(self) -> Bool { @job is none }

pub fn Member.works_in(self, field: Field) -> Bool { @field == field and not @is_graduate() }

pub fn Member.first_name(self) -> Str { @name.cut(' ').0 }

pub fn Member.initials(self) -> Text {
  @name.words().list().map(word => word.first_chars(1)).join("")
}

pub fn Member.headline(self) -> Text { @job else "Recent graduate" }

// The name as it's written in an address, such as "maya-okafor".
pub fn Member.slug(self) -> Text { text_search.fold(@name).replace(" ", "-") }

// The strength of two people's best tie, or 0 if they have none.
pub fn link_strength(one: Member, other: Member) -> Int {
  claim 0 <= result <= full_strength
  claim (result > 0) == were_together(one.stints, other.stints)
  claim is_best_score(result, one.stints, other.stints)

  best_tie(one.stints, other.stints)?.strength() else 0
}

// A search reads each link many times, so their strengths are worked out once.
pub type Network { pub readonly members: List<Member>, pub readonly strengths: List<List<Int>> }
  claim @strengths.size == @members.size
  claim every row in @strengths { row.size == @members.size }
  claim every a in 0..@members.size {
    every b in 0..@members.size { @strengths[a][b] == link_strength(@members[a], @members[b]) }
  }
  // Two people are linked just when they were in a group during the same year.
  claim every a in 0..@members.size {
    every b in 0..@members.size {
      (@strengths[a][b] > 0) == were_together(@members[a].stints, @members[b].stints)
    }
  }

pub fn Network.new(take members: List<Member>) -> Network {
  claim result.members == members

  strengths = members.map(one => members.map(other => link_strength(one, other)))
  Network { members, strengths }
}

pub fn Network.ids(self) -> List<MemberId> { List.filled_by(@members.size, id => id) }

pub fn Network.find(self, slug: Str) -> MemberId? {
  @members.find_where(member => member.slug() == slug)
}

pub fn Network.tie(self, one: MemberId, other: MemberId) -> Tie? {
  // The tie that a letter or a screen gives is the one that the search counted, and it's true.
  claim (result?.strength() else 0) == @strengths[one][other]
  claim if result is some(tie) {
    is_tie_of(tie, @members[one].stints, @members[other].stints)
      and tie.strength() == score_in(tie.group, @members[one].stints, @members[other].stints)
  }

  best_tie(@members[one].stints, @members[other].stints)
}

pub data Contact { key id: MemberId, tie: Tie }

// Everyone whom a member is linked to, with the strongest link first.
pub fn Network.contacts(self, member: MemberId) -> List<Contact> {
  @ids()
    .filter(id => id != member)
    .filter_map(id => Contact { id, tie: try @tie(member, id) })
    .sorted_by(contact => -contact.tie.strength())
}

// Each year that a member was in a group, in order.
pub data Membership { key id: MemberId, years: List<u16> } where years.size > 0

// Who was in a group and when, in the order that they first joined.
pub fn Network.memberships(self, group: Group) -> List<Membership> {
  // A group counts each of its members once, and nobody else.
  claim every id, member in @members {
    is_in = any stint in member.stints { stint.group.id == group.id }
    result.count(one => one.id == id) == if is_in { 1 } else { 0 }
  }

  claim every membership in result {
    every year: u16 {
      membership.years.has(year) == was_in(group, year, @members[membership.id].stints)
    }
  }

  var memberships = List<Membership>()
  for id, member in @members {
    invariant every at, other in @members {
      is_in = at < id and any stint in other.stints { stint.group.id == group.id }
      memberships.count(one => one.id == at) == if is_in { 1 } else { 0 }
    }

    years = years_in(group, member.stints)
    if not years.is_empty() { memberships.push(Membership { id, years }) }
  }

  memberships.sorted_by(one => (one.years[0], one.years[one.years.size - 1]))
}
