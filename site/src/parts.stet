// Small views and phrases that the screens share.
import avatar { Avatar }
import ./college/larkfield { member }
import ./desk
import ./rules/ledger { Excuse }
import ./rules/network { MemberId }
import ./rules/ties { Tie, warmth }
import ./rules/years { describe_years }

pub view Face(id: MemberId) {
  <Avatar name={member(id).name} class="face field-{member(id).field.name}" aria-hidden="true"/>
}

pub view NameLink(id: MemberId) {
  <a class="name" href="/people/{member(id).slug()}">{member(id).name}</a>
}

pub view Person(id: MemberId) {
  <div class="person">
    <Face id={id}/>
    <div><NameLink id={id}/><small>{member(id).headline()}</small></div>
  </div>
}

// How much of someone's allowance is left, with a pip for each request.
pub view AllowanceLeft(id: MemberId) {
  live availability = desk.availability_of(id)
  live offer = @availability.offer
  live left = @availability.left

  <span class="allowance" class.resting={not @availability.can_be_asked()}>
    if @offer.is_opted_out {
      "Opted out"
    } else {
      <span class="pips">
        for pip in 0..@offer.allowance { <i class.spent={pip >= @left}></i> }
      </span>
      "{@left} of {@offer.allowance} left"
    }
  </span>
}

// These words follow the name of whoever can't be asked.
pub fn describe_excuse(excuse: Excuse) -> Text {
  match excuse {
    :said_no(seeker) => "said no for {member(seeker).first_name()}"
    :opted_out => "has opted out"
    :used_up => "has no allowance left"
  }
}

pub view Strength(score: Int) {
  <span class="strength warmth-{warmth(score).name}">"{warmth(score).label} {score}"</span>
}

// What a tie rests on.
pub view Evidence(tie: Tie) {
  <small class="evidence">
    <a href="/groups/{tie.group.id}">{tie.group.name}</a>
    " "
    <span>"{describe_years(tie.years)} · {Int(tie.group.size).with_commas()} people"</span>
  </small>
}
