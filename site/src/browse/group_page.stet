// One group's screen, which shows who was there when, and so who overlapped with whom.
import ../app { Layout, NotFound }
import ../college/larkfield { alumni, find_group, member }
import ../parts { Person, Strength }
import ../rules/network { MemberId, Seat }
import ../rules/ties { Group, strength, tie_in }
import ../rules/years { Years, label_of, runs_of, span_of }
import ./timeline { Axis, Bar }

view GroupPage(id: Text, edit who: Text = "") at "/groups/{id}" in Layout {
  if find_group(id) is some(group) {
    <title>"{group.name} · A Warm Introduction"</title>
    <hgroup>
      <h1>{group.name}</h1>
      <p>
        "{group.kind.label} · {Int(group.size).with_commas()} people at a time. One year together here is "
        <Strength score={strength(group.size, 1)}/>
        " and four are "
        <Strength score={strength(group.size, 4)}/>
      </p>
    </hgroup>
    <Seats group={group} who={edit @who}/>
  } else {
    <NotFound/>
  }
}

view Seats(group: Group, edit who: Text) {
  live seats = alumni.seats(group)

  span = span_of(@seats.flat_map(seat => runs_of(seat.years))) else return
  chosen =
    @seats[@seats.find_where(seat => member(seat.id).slug() == @who) else (@seats.size - 1)].id

  <div class="card">
    <h2>"Who overlapped with {member(chosen).name}?"</h2>
    <p class="muted">
      "Only the years in color count toward a tie. Pick another bar to compare with that person."
    </p>
    <div class="seat"><div class="years"><Axis span={span}/></div></div>
    for seat in @seats {
      <SeatRow
        group={group}
        seat={seat}
        span={span}
        chosen={chosen}
        on.pick={@who = member(seat.id).slug()}
      />
    }
  </div>
}

view SeatRow(group: Group, seat: Seat, span: Years, chosen: MemberId, on.pick) {
  live shared = tie_in(group, member(chosen).stints, member(seat.id).stints)

  <div class="seat" class.chosen={seat.id == chosen}>
    <Person id={seat.id}/>
    <button
      class="plain years"
      aria-label="Compare with {member(seat.id).name}"
      aria-pressed={seat.id == chosen}
      on.click={on.pick()}
    >
      <Bar span={span} runs={runs_of(seat.years)} lit={runs_of(@shared?.years else [])}/>
    </button>
    <div class="verdict">
      <small>{label_of(seat.years)}</small>
      if seat.id != chosen {
        if @shared is some(tie) {
          <Strength score={tie.strength()}/>
        } else {
          <small class="muted">"No overlap"</small>
        }
      }
    </div>
  </div>
}
