// How a wish is written in the address and on the page.
import text_search
import ../college/larkfield { alumni, graduates, member }
import ../rules/ledger { Yes }
import ../rules/network { Field, MemberId }
import ../rules/routes { Goal, Wish }

// A limit is the most go-betweens that a route may have.
pub const usual_limit: u8 = 3
pub const highest_limit: u8 = 5

// Anyone can edit an address, so a part that makes no sense falls back to its default.
pub fn read_wish(seeker_slug: Str, goal_slug: Str, via: Int, yes: Str = "") -> Wish {
  claim result.max_go_betweens == if 1 <= via <= 5 { via } else { 3 }
  claim result.sparing is none

  seeker = graduates.first_where(id => member(id).slug() == seeker_slug) else graduates[0]
  goal = goals_for(seeker).first_where(choice => slug_of(choice) == goal_slug)
    else Goal.anyone_in(member(seeker).field)
  max_go_betweens = if 1 <= via <= highest_limit { u8(via) } else { usual_limit }
  Wish { seeker, goal, max_go_betweens, from: read_yes(yes) }
}

// Reads "2-5", which is the yes to request 5 in term 2. A new roster changes neither number.
fn read_yes(text: Str) -> Yes? {
  (term, some(id)) = text.cut('-') else return none
  Yes { term: try term.to_int(), id: try id.to_int() }
}

pub fn address_of(wish: Wish) -> Href {
  (seeker, goal, via) = (member(wish.seeker).slug(), slug_of(wish.goal), wish.max_go_betweens)
  match wish.from {
    none => "/?seeker={seeker}&goal={goal}&via={via}"
    some(yes) => "/?seeker={seeker}&goal={goal}&via={via}&yes={yes.term}-{yes.id}"
  }
}

// This names no goal, so it opens the graduate's routes to their own field.
pub fn address_of_graduate(seeker: MemberId, limit: u8) -> Href {
  "/?seeker={member(seeker).slug()}&via={limit}"
}

fn goals_for(seeker: MemberId) -> List<Goal> {
  Field.all.map(field => Goal.anyone_in(field))
    + alumni.ids().filter(id => id != seeker).map(id => Goal.person(id))
}

pub fn goals_matching(seeker: MemberId, typed: Str) -> List<Goal> {
  goals_for(seeker).filter(goal => text_search.contains(keywords_of(goal), typed.trim()))
}

pub fn slug_of(goal: Goal) -> Text {
  match goal {
    :anyone_in(field) => field.name
    :person(id) => member(id).slug()
  }
}

pub fn describe_goal(goal: Goal) -> Text {
  match goal {
    :anyone_in(field) => "someone in {field.label.lower_ascii()}"
    :person(id) => member(id).name
  }
}

fn keywords_of(goal: Goal) -> Text {
  match goal {
    :anyone_in(_) => describe_goal(goal)
    :person(id) => "{member(id).name} {member(id).headline()} {member(id).field.label}"
  }
}
