// How a wish is written in the address and on the page.
import text_search
import ../college/larkfield { alumni, graduates, member }
import ../rules/ledger { Yes }
import ../rules/network { Field, MemberId }
import ../rules/routes { Goal, Wish }

pub const usual_go_betweens = 3
pub const max_go_betweens = 5

// Anyone can edit an address, so a part that makes no sense falls back to its default.
pub fn read_wish(seeker_slug: Str, goal_slug: Str, go_betweens: Int, yes: Str = "") -> Wish {
  // A chain has one more hop than it has go-betweens.
  claim result.max_hops == 1 + if 1 <= go_betweens <= 5 { go_betweens } else { 3 }
  claim result.sparing is none

  seeker = graduates.first_where(id => member(id).slug() == seeker_slug) else graduates[0]
  goal = goals_for(seeker).first_where(choice => slug_of(choice) == goal_slug)
    else Goal.anyone_in(member(seeker).field)
  limit = if 1 <= go_betweens <= max_go_betweens { go_betweens } else { usual_go_betweens }
  Wish { seeker, goal, max_hops: u8(limit + 1), from: read_yes(yes) }
}

// Reads "2-5", which is the yes to request 5 in term 2. A new roster changes neither number.
fn read_yes(text: Str) -> Yes? {
  (term, some(id)) = text.cut('-') else return none
  Yes { term: try term.to_int(), id: try id.to_int() }
}

pub fn address_of(wish: Wish) -> Href {
  (seeker, goal, via) = (member(wish.seeker).slug(), slug_of(wish.goal), wish.max_hops - 1)
  match wish.from {
    none => "/?seeker={seeker}&goal={goal}&via={via}"
    some(yes) => "/?seeker={seeker}&goal={goal}&via={via}&yes={yes.term}-{yes.id}"
  }
}

fn goals_for(seeker: MemberId) -> List<Goal> {
  Field.all.map(field => Goal.anyone_in(field))
    + alumni.ids().filter(id => id != seeker).map(id => Goal.person(id))
}

pub fn goals_matching(seeker: MemberId, typed: Str) -> List<Goal> {
  goals_for(seeker).filter(goal => text_search.contains(keywords_of(goal), typed.trim()))
}

pub fn slug_of(goal: Goal) -> Text {
  match goal {
    :anyone_in(field) => field.name
    :person(id) => member(id).slug()
  }
}

pub fn label_of(goal: Goal) -> Text {
  match goal {
    :anyone_in(field) => "someone in {field.label.lower_ascii()}"
    :person(id) => member(id).name
  }
}

fn keywords_of(goal: Goal) -> Text {
  match goal {
    :anyone_in(_) => label_of(goal)
    :person(id) => "{member(id).name} {member(id).headline()} {member(id).field.label}"
  }
}
