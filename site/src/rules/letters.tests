import ../college/larkfield { alumni }
import ../helpers { row_of }

fn toward_rafael(sender: Str, helper: Str, next: Str?) -> Letter {
  request = Request {
    introduction: 0,
    seeker: row_of("Maya"),
    target: row_of("Rafael"),
    sender: row_of(sender),
    helper: row_of(helper),
  }

  letter_for(alumni, request, next.map(name => row_of(name)))
}

test "the seeker writes the first letter herself" {
  expect toward_rafael("Maya", "Poppy", "Greta").paragraphs == [
    "Hi Poppy,",
    "I have good memories of when we both worked at The Buttery Café, from 2023 to 2024. "
      + "I graduated in 2026, and I hope to learn how a manuscript becomes a book.",
    "Would you introduce me to Greta Hoffman, as a step toward meeting Rafael Duarte? "
      + "It's quite all right to say no.",
    "Thank you,\nMaya",
  ]
}

test "the last go-between is asked for the introduction itself" {
  text = toward_rafael("Poppy", "Greta", "Rafael").text()
  expect text.contains("Would you introduce Maya to Rafael Duarte?") and text.ends_with("Poppy")
}

test "a go-between recalls their own tie to the helper, and tells the graduate's story" {
  expect toward_rafael("Poppy", "Greta", "Rafael").paragraphs[1]
    == "I thought of you at once, since we both worked at Old Mill Bakery from 2024 to 2025. "
      + "I'm writing for Maya Okafor, who graduated in 2026 "
      + "and hopes to learn how a manuscript becomes a book."
}

test "the target is asked for their time" {
  text = toward_rafael("Greta", "Rafael", none).text()
  expect text.starts_with("Subject: Twenty minutes for Maya Okafor?\n\nHi Rafael,")
  expect text.contains("running a small magazine. Could you spare Maya twenty minutes?")
}

test "a faint tie doesn't pose as a friendship" {
  text = toward_rafael("Maya", "Theo", "Rafael").text()
  expect text.contains(
    "Dear Theo,\n\nWe may never have spoken, but we took Economics 101 together in 2023."
  )
}

test "a fellow graduate isn't said to have offered advice" {
  (maya, theo) = (row_of("Maya"), row_of("Theo"))
  request = Request { introduction: 0, seeker: maya, target: theo, sender: maya, helper: theo }
  expect letter_for(alumni, request, none).paragraphs[2].starts_with("Could you spare me twenty")
}

test "a follow-up needs no tie, and names no group even if there is one" {
  (maya, odile) = (row_of("Maya"), row_of("Odile"))
  name = each("Greta", "Theo")
  request = Request {
    introduction: 0,
    seeker: maya,
    target: odile,
    sender: maya,
    helper: row_of(name),
    is_follow_up: true,
  }

  expect letter_for(alumni, request, odile) == Letter {
    subject: "Helping Maya Okafor meet Odile Marchand",
    paragraphs: [
      "Hi {name},",
      "Thank you for helping me once already. That introduction didn't work out, so may I ask one more favor?",
      "Would you introduce me to Odile Marchand? It's quite all right to say no.",
      "Thank you,\nMaya",
    ],
  }
}
