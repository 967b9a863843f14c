import icons { Icon }
import widgets/dialog
import widgets/toasts
import ../college/larkfield { alumni, member }
import ../desk
import ../parts { Face, NameLink, describe_excuse }
import ../planner/wishes { address_of }
import ../rules/introductions { Step }
import ../rules/ledger { Obstacle, Yes }
import ../rules/letters { letter_for }
import ../rules/network { MemberId }
import ../rules/routes { Wish }

action cancel(step: Step) {
  skip if running

  name = member(step.request.helper).first_name()
  detail = "{name} has agreed to this request. Restore won't bring the yes back."
  if step.request.status != :agreed
      or await dialog.confirm(
        "Cancel this yes?",
        detail: detail,
        accept: "Cancel the request",
        decline: "Keep the yes",
        is_destructive: true,
      ) {
    desk.cancel(step)
  }
}

action decline(step: Step) {
  skip if running

  name = member(step.request.helper).first_name()
  seeker = member(step.request.seeker).first_name()
  detail = "A no stands until it's taken back or a new term begins. "
    + "Until then, {name} won't be asked again for {seeker}. "
    + "This cancels the rest of the introduction, and any other request to {name} for {seeker} that's waiting."
  if await dialog.confirm(
    "Record this no?",
    detail: detail,
    accept: "Record the no",
    decline: "Keep waiting",
    is_destructive: true,
  ) {
    desk.decline(step)
  }
}

// `retry` is what "Find another route" asks for. The ledger isn't a parameter, since every card
// would then compare all of it after each change.
pub view LetterCard(step: Step, number: Int, next: MemberId?, retry: Wish) {
  live letter = letter_for(alumni, step.request, next)
  live name = member(step.request.helper).first_name()

  action copy_letter() {
    skip if running

    if await Clipboard.write(@letter.text()) {
      toasts.show("The letter to {@name} is copied.")
    } else {
      toasts.show("This browser wouldn't copy it, so select the letter instead.", kind: :error)
    }
  }

  ledger = desk.ledger else return
  is_next = ledger.is_next(step.id)
  is_on_hold = ledger.is_on_hold(step.id)

  <li class="letter status-{step.request.status.name}" class.next={is_next} tabindex="-1">
    <div class="address">
      <Face id={step.request.helper}/>
      <div>
        <div class="eyebrow">
          "{number}. "
          match step.request.status {
            :waiting if is_next => "Ready to send"
            :waiting if is_on_hold => "On hold"
            :waiting => "Waiting its turn"
            :agreed => "Agreed"
            :canceled => "Canceled"
            :declined => "Declined"
          }
        </div>
        <NameLink id={step.request.helper}/>
      </div>
    </div>
    <div class="words">
      <h3>{@letter.subject}</h3>
      for paragraph in @letter.paragraphs { <p>{paragraph}</p> }
    </div>
    <div class="row">
      <CarryOn wish={Wish { ..retry, from: Yes { term: step.term, id: step.id } }}/>
      if step.request.status == :declined {
        <TakeBack step={step}/>
      } else if step.request.status != :canceled {
        if is_next {
          <button class="small primary" on.click={desk.agree(step)}>"{@name} said yes"</button>
          <button class="small" on.click={decline(step)}>"{@name} said no"</button>
        }
        if not is_on_hold {
          <button
            class="small ghost"
            aria-label="Copy the letter to {@name}"
            on.click={copy_letter()}
          >
            <Icon name={icons.clipboard}/>"Copy"
          </button>
        } else if not ledger.has_gap(step.request.introduction)
            and ledger.opted_out_ahead(step.id) is some(id) {
          <small class="muted">{explain(:cannot_ask(id, :opted_out))}</small>
        }
        if ledger.can_cancel(step.id) {
          <button
            class="small ghost end"
            aria-label="Cancel the request to {@name}"
            on.click={cancel(step)}
          >
            "Cancel"
          </button>
        }
      } else if ledger.obstacle_to(step.request) is some(obstacle) {
        <small class="muted">{explain(obstacle)}</small>
      } else {
        <button
          class="small"
          aria-label="Restore the request to {@name}"
          on.click={desk.restore(step)}
        >
          "Restore"
        </button>
      }
    </div>
  </li>
}

view TakeBack(step: Step) {
  if desk.ledger?.follow_up_resting_on(step.id) is some(follow_up) {
    (seeker, helper) =
      (member(follow_up.seeker).first_name(), member(follow_up.helper).first_name())
    <small class="muted">
      "This no can't be taken back while {seeker}'s follow-up to {helper} stands."
    </small>
  } else {
    <button class="small" on.click={desk.take_back(step)}>
      "Take back {member(step.request.helper).first_name()}'s no"
    </button>
  }
}

// This shows only on a yes before a no, and only for a graduate, since the planner is just for
// them.
view CarryOn(wish: Wish) {
  ledger = desk.ledger else return

  if member(wish.seeker).is_graduate() and wish.helper_in(ledger) is some(id) {
    if ledger.excuse_of(wish.seeker, id) is some(excuse) {
      <small class="muted">{explain(:cannot_ask(id, excuse))}</small>
    } else {
      <a class="button small" href={address_of(wish)}>"Carry on from {member(id).first_name()}"</a>
    }
  }
}

fn explain(obstacle: Obstacle) -> Text {
  match obstacle {
    :declined => "This introduction was declined."
    :cannot_ask(id, excuse) => "{member(id).first_name()} {describe_excuse(excuse)}."
    :already_meeting(id) => "{member(id).first_name()} has since been asked by another route."
    :twin(seeker, target) =>
      "{member(seeker).first_name()} has another introduction to {member(target).first_name()}."
    :no_taken_back => "The no that led to this follow-up has been taken back."
  }
}
