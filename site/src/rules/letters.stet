// The words of each request. A letter says only what the network knows, and is no chummier than
// the tie between its two people.
import ./ledger { Request }
import ./network { Member, MemberId, Network }
import ./ties { Tie, warmth }
import ./years { in_words }

pub data Letter { subject: Text, paragraphs: List<Text> }

pub fn Letter.text(self) -> Text { "Subject: {@subject}\n\n{@paragraphs.join("\n\n")}" }

// It doesn't say who refused.
const follow_up_thanks = "Thank you for helping me once already. That introduction didn't work out, so may I ask one more favor?"

// `next` is whom the helper is asked to write to in turn, or none if the helper is the target.
pub fn letter_for(network: Network, request: Request, next: MemberId?) -> Letter {
  (sender, helper) = (network.members[request.sender], network.members[request.helper])
  (seeker, target) = (network.members[request.seeker], network.members[request.target])
  is_from_seeker = request.sender == request.seeker
  whom = if is_from_seeker { "me" } else { seeker.first_name() }
  favor = match next {
    none if target.is_graduate() => "Could you spare {whom} twenty minutes to compare notes?"
    none => "You offered to talk about {target.topic}. Could you spare {whom} twenty minutes?"
    some(id) if id == request.target => "Would you introduce {whom} to {target.name}?"
    some(id) => "Would you introduce {whom} to {network.members[id].name}, as a step toward meeting {target.name}?"
  }

  (greeting, first_paragraph) = if request.is_follow_up {
    ("Hi", Text(follow_up_thanks))
  } else {
    tie = network.tie(request.sender, request.helper) else panic("any other request follows a tie")
    is_warm = warmth(tie.strength()) is :warm | :close
    (
      if is_warm { "Hi" } else { "Dear" },
      "{reminder_of(tie)} {background_of(seeker, is_from_seeker)}",
    )
  }

  Letter {
    subject: if next is none {
      "Twenty minutes for {seeker.name}?"
    } else {
      "Helping {seeker.name} meet {target.name}"
    },
    paragraphs: [
      "{greeting} {helper.first_name()},",
      first_paragraph,
      "{favor} It's quite all right to say no.",
      "Thank you,\n{sender.first_name()}",
    ],
  }
}

fn reminder_of(tie: Tie) -> Text {
  deed = match tie.group.kind {
    :class => "we took {tie.group.name} together"
    :club => "we were in {tie.group.name} together"
    :job => "we both worked at {tie.group.name}"
  }

  when = in_words(tie.years, run => {
    if run.first == run.last { "in {run.first}" } else { "from {run.first} to {run.last}" }
  })

  match warmth(tie.strength()) {
    :close => "I thought of you at once, since {deed} {when}."
    :warm => "I have good memories of when {deed}, {when}."
    :familiar => "You may remember that {deed} {when}."
    :faint => "We may never have spoken, but {deed} {when}."
  }
}

fn background_of(seeker: Member, is_from_seeker: Bool) -> Text {
  if is_from_seeker {
    "I graduated in {seeker.class_year}, and I hope to learn {seeker.topic}."
  } else {
    "I'm writing for {seeker.name}, who graduated in {seeker.class_year} and hopes to learn {seeker.topic}."
  }
}
