// The first screen, where the officer says whom a graduate hopes to meet and picks a route.
import router
import widgets/combobox { Combobox }
import ../app { Layout }
import ../college/larkfield { alumni, graduates, member }
import ../desk
import ../parts { NameLink }
import ../rules/network { MemberId }
import ../rules/routes { Goal, Route, Wish, find_routes }
import ./map { NetworkMap }
import ./route_list { Drafted, NoRoute, RouteList }
import ./wishes {
  address_of, goals_matching, describe_goal, highest_limit, read_wish, slug_of, usual_limit,
}

view Planner(
  edit seeker: Text = "",
  edit goal: Text = "",
  edit via: Int = usual_limit,
  edit yes: Text = "",
) at "/" in Layout {
  var picked: List<MemberId> = []

  // On a slow connection, this screen stays up after Draft until the code of Requests has come.
  var drafted: List<MemberId>? = none

  live wish = read_wish(@seeker, @goal, @via, yes: @yes)
  live routes: List<Route> = match desk.ledger {
    some(ledger) => find_routes(alumni, ledger, @wish)
    none => []
  }

  // The picked route may no longer be on offer, and then the strongest takes its place.
  live chosen = @drafted
    else @routes.get(@routes.find_where(route => route.chain == @picked) else 0)?.chain
    else []

  task remember_wish {
    restart on @wish

    desk.remember(@wish)
  }

  // Going Back before the letters show leaves her here, where she can draft again.
  task offer_routes_again {
    restart on router.segments()

    if router.segments().is_empty() { @drafted = none }
  }

  fn draft(chain: List<MemberId>) {
    if not desk.draft(chain, @wish.from) { return }
    @drafted = chain
    router.push("/requests")
  }

  fn choose_seeker(slug: Str) {
    if slug != member(@wish.seeker).slug() { @yes = "" }
    (@seeker, @goal, @picked) = (slug, "", [])
  }

  fn choose_goal(wanted: Goal) { (@goal, @picked) = (slug_of(wanted), []) }

  fn choose_limit(limit: u8) {
    @via = limit
    desk.choose_limit(limit)
  }

  <title>"A Warm Introduction"</title>
  <h1 class="sr-only">"Find a route"</h1>
  <div class="asking">
    <div class="wish">
      <select
        aria-label="Graduate"
        value={member(@wish.seeker).slug()}
        on.change={choose_seeker(value)}
      >
        for id in graduates {
          <option value={member(id).slug()}>{member(id).name}</option>
        }
      </select>
      <span>"hopes to meet"</span>
      <GoalField wish={@wish} on.pick={choose_goal(value)}/>
      <span>"through up to"</span>
      <select
        aria-label="Most go-betweens"
        value={@wish.max_go_betweens}
        on.change={choose_limit(value)}
      >
        for count in 1..=Int(highest_limit) {
          <option value="{count}">{count.with_noun("go-between", "go-betweens")}</option>
        }
      </select>
    </div>
    <Backstory wish={@wish}/>
    if @wish.from is not none { <CarryingOn wish={@wish}/> }
  </div>
  <div class="workspace">
    if desk.ledger is some(ledger) {
      if @drafted is some(chain) {
        <Drafted chain={chain}/>
      } else {
        <RouteList
          ledger={ledger}
          wish={@wish}
          routes={@routes}
          chosen={@chosen}
          on.pick={@picked = value}
          on.draft={draft(value)}
        />
      }
    } else {
      <NoRoute reason="A route depends on this term's requests, and they don't fit the roster."/>
    }
    <NetworkMap
      wish={@wish}
      chain={@chosen}
      on.seeker={choose_seeker(member(value).slug())}
      on.goal={choose_goal(value)}
    />
  </div>
}

view GoalField(wish: Wish, on.pick: Goal) {
  // This is none unless a search is under way, so leaving one half typed shows the real goal again.
  var typed: Text? = none

  <Combobox
    class="goal"
    aria-label="Hopes to meet"
    placeholder="a field, a name or a job"
    mode={:auto_highlight}
    text={@typed else describe_goal(wish.goal)}
    options={goals_matching(wish.seeker, @typed else "")}
    on.click={if @typed is none { @typed = "" }}
    on.input={@typed = value}
    on.blur={@typed = none}
    on.pick={
      @typed = none
      on.pick(value)
    }
  >
    view row(goal) {
      {describe_goal(goal)}
      if goal is :person(id) { <small class="muted">" {member(id).headline()}"</small> }
    }
  </Combobox>
}

view CarryingOn(wish: Wish) {
  <div class="carrying-on row">
    if desk.ledger is some(ledger) and wish.helper_in(ledger) is some(id) {
      <span>"Carrying on from " <NameLink id={id}/> ", who has already said yes."</span>
    }
    <a href={address_of(Wish { ..wish, from: none })}>"Back to ordinary routes"</a>
  </div>
}

view Backstory(wish: Wish) {
  live seeker = member(wish.seeker)
  live known =
    alumni.contacts(wish.seeker).count(contact => wish.goal.is_met_by(alumni, contact.id))

  <p class="backstory muted">
    <NameLink id={wish.seeker}/>
    ", class of {@seeker.class_year}, wants to learn {@seeker.topic}, and "
    match wish.goal {
      :anyone_in(field) if @known == 0 => "knows nobody in {field.label.lower_ascii()}."
      :anyone_in(
        field
      ) => "has a tie to {@known.with_noun("person", "people")} in {field.label.lower_ascii()}."
      :person(id) if @known == 0 => "has never crossed paths with {member(id).first_name()}."
      :person(id) => "has crossed paths with {member(id).first_name()} before."
    }
  </p>
}
