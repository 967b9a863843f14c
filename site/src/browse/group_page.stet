// One group's screen, which shows who was there when, and so who overlapped with whom.
import ../app { Layout, NotFound }
import ../college/larkfield { alumni, find_group, member }
import ../parts { Person, Strength }
import ../rules/network { MemberId, Membership }
import ../rules/ties { Group, strength, tie_in }
import ../rules/years { Years, describe_years, runs_of, span_of }
import ./timeline { Axis, Bar }

view GroupPage(id: Text, edit who: Text = "") at "/groups/{id}" in Layout {
  if find_group(id) is some(group) {
    <title>"{group.name} · A Warm Introduction"</title>
    <hgroup>
      <h1>{group.name}</h1>
      <p>
        "{group.kind.label} · {Int(group.size).with_commas()} people at a time. One year together here is "
        <Strength score={strength(group.size, 1)}/>
        " and four are "
        <Strength score={strength(group.size, 4)}/>
      </p>
    </hgroup>
    <Overlaps group={group} who={edit @who}/>
  } else {
    <NotFound/>
  }
}

view Overlaps(group: Group, edit who: Text) {
  live memberships = alumni.memberships(group)

  span = span_of(@memberships.flat_map(one => runs_of(one.years))) else return
  named = @memberships.find_where(one => member(one.id).slug() == @who)
  chosen = @memberships[named else (@memberships.size - 1)].id

  <div class="card">
    <h2>"Who overlapped with {member(chosen).name}?"</h2>
    <p class="muted">
      "Only the years in color count toward a tie. Pick another bar to compare with that person."
    </p>
    <div class="membership"><div class="years"><Axis span={span}/></div></div>
    for membership in @memberships {
      <MembershipRow
        group={group}
        membership={membership}
        span={span}
        chosen={chosen}
        on.pick={@who = member(membership.id).slug()}
      />
    }
  </div>
}

view MembershipRow(group: Group, membership: Membership, span: Years, chosen: MemberId, on.pick) {
  live shared = tie_in(group, member(chosen).stints, member(membership.id).stints)

  <div class="membership" class.chosen={membership.id == chosen}>
    <Person id={membership.id}/>
    <button
      class="plain years"
      aria-label="Compare with {member(membership.id).name}"
      aria-pressed={membership.id == chosen}
      on.click={on.pick()}
    >
      <Bar span={span} runs={runs_of(membership.years)} lit={runs_of(@shared?.years else [])}/>
    </button>
    <div class="verdict">
      <small>{describe_years(membership.years)}</small>
      if membership.id != chosen {
        if @shared is some(tie) {
          <Strength score={tie.strength()}/>
        } else {
          <small class="muted">"No overlap"</small>
        }
      }
    </div>
  </div>
}
