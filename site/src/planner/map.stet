// The map of the whole network. It's a shortcut for the pointer, since the fields above it and the
// People screen do all that it does.
import extra/zoomable { Zoomable }
import ../college/larkfield { alumni, member }
import ../desk
import ../parts { AllowanceLeft }
import ../rules/network { Field, MemberId }
import ../rules/routes { Goal, Wish }
import ../rules/ties { warmth }
import ./curves { curve_between, legs_of, name_places, score_places }
import ./rings { places }

pub view NetworkMap(wish: Wish, chain: [MemberId], on.seeker: MemberId, on.goal: Goal) {
  var hovered: MemberId? = none

  fn choose(id: MemberId) {
    @hovered = none
    if member(id).is_graduate() { on.seeker(id) } else { on.goal(:person(id)) }
  }

  <figure class="map dark">
    <Zoomable label="Map of the network" most={4.0}>
      <svg
        viewBox="-415 -415 830 830"
        role="img"
        aria-label="Every member, by field and class year, with the open route lit"
        on.pointerleave={@hovered = none}
      >
        <Backdrop goal={wish.goal} on.pick={on.goal(:anyone_in(value))}/>
        if @hovered is some(id) { <TiesOf id={id}/> }
        for id in alumni.ids() if not chain.has(id) {
          <Dot id={id} on.point={@hovered = value} on.pick={choose(id)}/>
        }
        <LitRoute key={chain} chain={chain} first_scored={wish.first_scored_hop()}/>
        for id in chain {
          <Dot id={id} is_lit={true} on.point={@hovered = value} on.pick={choose(id)}/>
        }
      </svg>
    </Zoomable>
    <figcaption>
      if @hovered is some(id) {
        <span>
          <b>{member(id).name}</b>" · {member(id).headline()} · Class of {member(id).class_year}"
        </span>
        <AllowanceLeft id={id}/>
      } else {
        <span>"Pick a graduate in the middle, then a field or a person."</span>
        <span>"Bright arcs are the allowance that's left."</span>
      }
    </figcaption>
  </figure>
}

view Backdrop(goal: Goal, on.pick: Field) {
  for field in Field.all {
    <g
      role="presentation"
      class="wedge field-{field.name}"
      class.wanted={goal == :anyone_in(field)}
      on.click={on.pick(field)}
    >
      <path class="ground" d={rings.wedge_path(field)}/>
      <path class="rim" d={rings.rim_path(field)}/>
      <text transform={rings.label_transform(field)}>{field.label}</text>
    </g>
  }
  <circle class="heart" r={rings.heart}/>
  <g class="scenery">
    for one in alumni.ids() {
      for other in 0..one if warmth(alumni.strengths[one][other]) is :warm | :close {
        <path class="thread" d={curve_between(places[one], places[other]).path()}/>
      }
    }
    for ring in rings.year_rings {
      <circle class="year" r={ring.radius}/>
      <text class="year" y={ring.radius + 9.0}>"{ring.year}"</text>
    }
  </g>
}

view TiesOf(id: MemberId) {
  <g class="scenery">
    for contact in alumni.contacts(id) {
      score = contact.tie.strength()
      <path
        class="tie warmth-{warmth(score).name}"
        d={curve_between(places[id], places[contact.id]).path()}
        stroke-width={0.6 + F64(score) / 45.0}
      />
    }
  </g>
}

view LitRoute(chain: [MemberId], first_scored: Size) {
  live stops = chain.map(id => places[id])
  live legs = legs_of(@stops)
  live names = name_places(@stops, @legs)
  live scores = score_places(@legs, places, @names)

  <g class="scenery">
    for at, leg in @legs key at {
      if at + 1 < first_scored {
        <g class="leg unscored"><path d={leg.path()} pathLength="1" stroke-width="4"/></g>
        continue
      }

      score = alumni.strengths[chain[at]][chain[at + 1]]
      <g class="leg warmth-{warmth(score).name}" style.animation-delay="{at * 180}ms">
        <path d={leg.path()} pathLength="1" stroke-width={1.5 + F64(score) / 20.0}/>
        <g transform="translate({@scores[at].text()})">
          <circle r="11"/>
          <text>"{score}"</text>
        </g>
      </g>
    }
    for at, place in @names key at {
      <text class="label" transform="translate({place.text()})">
        {member(chain[at]).first_name()}
      </text>
    }
  </g>
}

view Dot(id: MemberId, is_lit: Bool = false, on.point: MemberId?, on.pick) {
  live availability = desk.availability_of(id)

  <g
    role="presentation"
    id="dot-{member(id).slug()}"
    class="dot field-{member(id).field.name}"
    class.lit={is_lit}
    class.resting={not @availability.can_be_asked()}
    transform="translate({places[id].text()})"
    on.pointerenter={on.point(id)}
    on.pointerleave={on.point(none)}
    on.click={on.pick()}
  >
    <circle class="reach" r="21"/>
    <circle class="disc" r="14"/>
    if @availability.offer.is_opted_out {
      <path class="slash" d="M -14 14 L 14 -14"/>
    } else {
      <Arcs allowance={@availability.offer.allowance} left={@availability.left}/>
    }
    <text class="initials">{member(id).initials()}</text>
  </g>
}

// The circle's length is counted in requests, so each dash is one request.
view Arcs(allowance: Int, left: Int) {
  for arc in 0..allowance {
    <circle
      class="arc"
      class.spent={arc >= left}
      r="18"
      pathLength={allowance}
      stroke-dasharray="0.84 {allowance}"
      stroke-dashoffset={-0.08 - F64(arc)}
    />
  }
}
