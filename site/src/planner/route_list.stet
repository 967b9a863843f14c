import ../college/larkfield { alumni, member }
import ../parts { AllowanceLeft, Evidence, NameLink, Person, Strength, describe_excuse }
import ../rules/ledger { Ledger }
import ../rules/network { MemberId }
import ../rules/routes { Merit, Route, Wish, find_routes, route_forgone }
import ../rules/ties { warmth }
import ./wishes { highest_limit }

pub view RouteList(
  ledger: Ledger,
  wish: Wish,
  routes: [Route],
  chosen: [MemberId],
  on.pick: List<MemberId>,
  on.draft: List<MemberId>,
) {
  live is_goal_resting = wish.goal is :person(id) and not ledger.can_ask_for(wish.seeker, id)
  live dead_end = why_not_carry_on(ledger, wish)
  live forgone = route_forgone(alumni, ledger, wish, routes.first()?.weakest else 0)

  <div class="routes">
    for route in routes key route.chain {
      <RouteCard
        wish={wish}
        route={route}
        is_open={route.chain == chosen}
        on.open={on.pick(route.chain)}
        on.draft={on.draft(route.chain)}
      />
    }
    if routes.is_empty() {
      <NoRoute reason={@dead_end else why_no_route(ledger, wish)}/>
    }
    if not @is_goal_resting and @dead_end is none and @forgone is some(route) {
      <Forgone ledger={ledger} route={route}/>
    }
  </div>
}

pub view NoRoute(reason: Str) {
  <div class="card stack">
    <h2>"There's no route for now"</h2>
    <p class="muted">{reason}</p>
  </div>
}

fn why_not_carry_on(ledger: Ledger, wish: Wish) -> Text? {
  yes = try wish.from
  seeker = member(wish.seeker).first_name()
  helper = wish.helper_in(ledger) else return "{seeker} has no such yes to carry on from this term."
  if ledger.excuse_of(wish.seeker, helper) is some(excuse) {
    return "{member(helper).first_name()} {describe_excuse(excuse)}, and won't be asked again."
  }

  if wish.goal is :person(id)
      and ledger.has_helped_with(yes, id)
      and not ledger.has_refused(wish.seeker, id) {
    return "{member(id).name} said yes in that introduction, so these routes don't end there. Try someone else to meet."
  }

  none
}

fn why_not_meet(ledger: Ledger, seeker: MemberId, target: MemberId) -> Text? {
  (name, graduate) = (member(target).name, member(seeker).first_name())
  excuse = ledger.excuse_of(seeker, target)

  // Her own introduction to them matters more than any excuse but a no.
  if excuse != :said_no(seeker) {
    if ledger.is_broken(seeker, target) {
      return "{graduate}'s introduction to {name} is broken. It must be restored or called off first."
    }

    if ledger.is_meeting(seeker, target) {
      return "{name} has already been asked to meet {graduate}."
    }
  }

  excuse.map(found => "{name} {describe_excuse(found)}, and won't be asked.")
}

fn why_no_route(ledger: Ledger, wish: Wish) -> Text {
  if wish.goal is :person(id) and why_not_meet(ledger, wish.seeker, id) is some(reason) {
    return reason
  }

  widest = Wish { ..wish, max_go_betweens: highest_limit }
  if find_routes(alumni, ledger, widest).is_empty() {
    "Even with {highest_limit} go-betweens, no chain has only people who can be asked. Try someone else to meet."
  } else {
    "No chain this short has only people who can be asked. Try more go-betweens, or someone else to meet."
  }
}

view RouteCard(wish: Wish, route: Route, is_open: Bool, on.open, on.draft) {
  live target = member(route.chain[route.chain.size - 1])

  <article class="route" class.open={is_open}>
    <button class="plain summary" aria-expanded={is_open} on.click={on.open()}>
      <span class="words">
        <span class="eyebrow">{merit_label(route.merit)}</span>
        <span class="names">{names_in(route.chain)}</span>
        if not is_open {
          <small class="muted">"{@target.name}, {@target.headline().lower_ascii()}"</small>
        }
      </span>
      <span class="score warmth-{warmth(route.weakest).name}">
        <b>"{route.weakest}"</b><small>"weakest link"</small>
      </span>
    </button>
    if is_open {
      <ol class="chain">
        for at, id in route.chain key id {
          <li>
            if at >= wish.first_scored_hop() {
              <Hop from={route.chain[at - 1]} to={id}/>
            } else if at > 0 {
              <div class="hop unscored"><small>"Already said yes"</small></div>
            }
            <div class="stop">
              <Person id={id}/>
              if at > 0 { <AllowanceLeft id={id}/> }
            </div>
          </li>
        }
      </ol>
      <div class="commit">
        <small class="muted">"This takes one from each helper's allowance."</small>
        <button class="primary" on.click={on.draft()}>
          "Draft {(route.chain.size - 1).with_noun("request", "requests")}"
        </button>
      </div>
    }
  </article>
}

// This takes the routes' place from the press of Draft until the letters show.
pub view Drafted(chain: [MemberId]) {
  <div class="card stack drafted" role="status">
    <h2>"Drafted {(chain.size - 1).with_noun("request", "requests")}"</h2>
    <p class="muted">"Opening the letters for {names_in(chain)}…"</p>
  </div>
}

fn names_in(chain: [MemberId]) -> Text { chain.map(id => member(id).first_name()).join(" → ") }

view Hop(from: MemberId, to: MemberId) {
  tie = alumni.tie(from, to) else return

  <div class="hop warmth-{warmth(tie.strength()).name}">
    <Evidence tie={tie}/>
    <Strength score={tie.strength()}/>
  </div>
}

view Forgone(ledger: Ledger, route: Route) {
  <p class="forgone">
    "A route with a weakest link of {route.weakest} was passed over."
    for id in route.chain[1..] {
      excuse = ledger.excuse_of(route.chain[0], id) else continue
      " " <NameLink id={id}/> " {describe_excuse(excuse)}."
    }
  </p>
}

fn merit_label(merit: Merit) -> Text {
  match merit {
    :strongest => "Strongest"
    :shorter => "Shorter"
    :spares(id) => "Spares {member(id).first_name()}"
  }
}
