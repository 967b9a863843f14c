// Small views that every screen uses.
import avatar { Avatar }
import ./college/larkfield { member }
import ./desk
import ./rules/network { MemberId }
import ./rules/ties { Tie, warmth }
import ./rules/years { label_of }

pub view Face(id: MemberId) {
  <Avatar name={member(id).name} class="face field-{member(id).field.name}" aria-hidden="true"/>
}

pub view NameLink(id: MemberId) {
  <a class="name" href="/people/{member(id).slug()}">{member(id).name}</a>
}

pub view Person(id: MemberId) {
  <div class="person">
    <Face id={id}/>
    <div><NameLink id={id}/><small>{member(id).headline()}</small></div>
  </div>
}

// How much of someone's allowance is left, with a pip for each request.
pub view AllowanceLeft(id: MemberId) {
  live offer = desk.ledger.offers[id]
  live left = desk.left(id)

  <span class="allowance" class.resting={not desk.can_ask(id)}>
    if @offer.is_opted_out {
      "Opted out"
    } else {
      <span class="pips">
        for pip in 0..@offer.allowance { <i class.spent={pip >= @left}></i> }
      </span>
      "{@left} of {@offer.allowance} left"
    }
  </span>
}

// Why someone can't be asked for this graduate. A no comes first, since mending the others wouldn't
// help.
pub fn excuse_of(seeker: MemberId, id: MemberId) -> Text {
  if desk.ledger.has_refused(seeker, id) { return "said no for {member(seeker).first_name()}" }
  if desk.ledger.is_opted_out(id) { "has opted out" } else { "has no allowance left" }
}

pub view Strength(score: Int) {
  <span class="strength warmth-{warmth(score).name}">"{warmth(score).label} {score}"</span>
}

// What a tie rests on.
pub view Evidence(tie: Tie) {
  <small class="evidence">
    <a href="/groups/{tie.group.id}">{tie.group.name}</a>
    " "
    <span>"{label_of(tie.years)} · {Int(tie.group.size).with_commas()} people"</span>
  </small>
}
