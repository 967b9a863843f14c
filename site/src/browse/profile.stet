// One member's screen: where they've been, whom they know, and what they've offered.
import ../app { Layout, NotFound }
import ../college/larkfield { alumni, member }
import ../desk
import ../parts { Evidence, Face, Person, Strength }
import ../planner/wishes { address_of, address_of_graduate }
import ../rules/network { MemberId }
import ../rules/routes { Wish }
import ../rules/years { span_of }
import ./offer_card { OfferCard }
import ./timeline { Axis, Bar }

view Profile(slug: Text) at "/people/{slug}" in Layout {
  if alumni.find(slug) is some(id) {
    <title>"{member(id).name} · A Warm Introduction"</title>
    <Heading id={id}/>
    <div class="columns">
      <History id={id}/>
      <OfferCard id={id}/>
    </div>
    <Contacts id={id}/>
  } else {
    <NotFound/>
  }
}

view Heading(id: MemberId) {
  live one = member(id)
  live to_meet = Wish {
    seeker: desk.last_wish.seeker,
    goal: :person(id),
    max_go_betweens: desk.last_limit,
  }

  <div class="row heading">
    <Face id={id}/>
    <hgroup>
      <h1>{@one.name}</h1>
      <p>
        "{@one.headline()}, class of {@one.class_year}. "
        if @one.is_graduate() {
          "Wants to learn {@one.topic}."
        } else {
          "Knows about {@one.topic}."
        }
      </p>
    </hgroup>
    ledger = desk.ledger else return
    if @one.is_graduate() {
      <a class="button primary end" href={address_of_graduate(id, desk.last_limit)}>
        "Find a route for {@one.first_name()}"
      </a>
    } else if ledger.can_ask_for(@to_meet.seeker, id) {
      <a class="button primary end" href={address_of(@to_meet)}>
        "Introduce {member(@to_meet.seeker).first_name()} to {@one.first_name()}"
      </a>
    }
  </div>
}

view History(id: MemberId) {
  live stints = member(id).stints.sorted_by(stint => stint.years.first)

  span = span_of(@stints.map(stint => stint.years)) else return

  <div class="card wide history field-{member(id).field.name}">
    <div class="stint"><h2>"Groups"</h2><Axis span={span}/></div>
    for at, stint in @stints key at {
      <div class="stint">
        <div>
          <a href="/groups/{stint.group.id}?who={member(id).slug()}">{stint.group.name}</a>
          <small class="muted">"{stint.group.kind.label} · {stint.years.label()}"</small>
        </div>
        <Bar span={span} runs={[stint.years]}/>
      </div>
    }
  </div>
}

view Contacts(id: MemberId) {
  live contacts = alumni.contacts(id)

  <h2>"Tied to {@contacts.size.with_noun("person", "people")}"</h2>
  <ul class="contacts">
    for contact in @contacts {
      <li class="card">
        <Person id={contact.id}/>
        <Strength score={contact.tie.strength()}/>
        <Evidence tie={contact.tie}/>
      </li>
    }
  </ul>
}
