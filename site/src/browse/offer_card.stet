import icons { Icon }
import widgets/dialog
import ../college/larkfield { member }
import ../desk
import ../parts { AllowanceLeft }
import ../rules/ledger { Ledger, max_allowance }
import ../rules/network { MemberId }

// What a member has offered this term, which the officer can change for them.
pub view OfferCard(id: MemberId) {
  live name = member(id).first_name()
  live availability = desk.availability_of(id)
  live allowance = @availability.offer.allowance

  action opt_out() {
    skip if running

    term = desk.term
    waiting = desk.ledger?.requests.count(request => request.waits_on(id)) else 0
    detail = "This cancels {waiting.with_noun("request", "requests")} that {@name} has yet to answer or pass on."
    if waiting == 0
        or await dialog.confirm(
          "Opt {@name} out?",
          detail: detail,
          accept: "Opt out",
          decline: "Keep helping",
        ) {
      desk.set_opted_out(term, id, true)
    }
  }

  <div class="card stack offer" tabindex="-1">
    <div class="row"><h2>"This term"</h2><span class="end"><AllowanceLeft id={id}/></span></div>
    if desk.ledger is some(ledger) { <RequestsTo ledger={ledger} id={id}/> }
    if @availability.offer.is_opted_out {
      <p class="muted">"{@name} won't be a go-between, or be asked to meet anyone."</p>
      <button disabled={desk.has_misfit} on.click={desk.set_opted_out(desk.term, id, false)}>
        "Opt {@name} back in"
      </button>
    } else {
      <div class="row">
        <span role="status">"Will take {@allowance.with_noun("request", "requests")}"</span>
        <button
          class="icon small end"
          aria-label="Lower the allowance"
          disabled={desk.has_misfit or @availability.left == 0}
          on.click={desk.adjust_allowance(id, -1)}
        >
          <Icon name={icons.minus}/>
        </button>
        <button
          class="icon small"
          aria-label="Raise the allowance"
          disabled={desk.has_misfit or @allowance == max_allowance}
          on.click={desk.adjust_allowance(id, 1)}
        >
          <Icon name={icons.plus}/>
        </button>
      </div>
      <button disabled={desk.has_misfit} on.click={opt_out()}>"Opt {@name} out"</button>
    }
  </div>
}

view RequestsTo(ledger: Ledger, id: MemberId) {
  for at, request in ledger.requests if request.draws_on(id) key at {
    <a href="/requests">
      if request.status == :declined {
        "Said no for {member(request.seeker).name}"
      } else if request.target == id {
        "Meeting {member(request.seeker).name}"
      } else {
        "Helping {member(request.seeker).first_name()} reach {member(request.target).name}"
      }
    </a>
  }
}
