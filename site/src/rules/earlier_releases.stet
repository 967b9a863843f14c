// What only the text of an earlier release needs. It can differ from today's in these ways:
//
// - The first release saved no roster, so its text means the rows in college/first_members.csv.
// - Some saved a notice that wasn't empty, and a flag, `is_carried_over`, which is now skipped.
// - Some kept the spaces around a name, and so could take one member for two.
part of saving

// Mends what the spaces around a name did. Today's text has no such spaces and no notice, so it
// comes through as it is.
fn upgraded(saved: Saved) -> Saved {
  require has_just_the_rows_of(saved.ledger.value, saved.roster)
  spec was = saved.ledger.value
  spec now = result.ledger.value
  claim has_just_the_rows_of(now, result.roster)
    and now.requests.size == was.requests.size
    and now.term == was.term
  claim result.notice.has_lost_requests == saved.notice.has_lost_requests
  claim result.roster.size == saved.roster.size and every id, row in saved.roster {
    (result.roster[id].name == row.name or result.roster[id].name == unicode.trim(row.name))
      and result.roster[id].offer == row.offer
      and now.offers[id].allowance == was.offers[id].allowance
      and now.offers[id].is_opted_out
        == (was.offers[id].is_opted_out
          or any name in saved.notice.departed { unicode.trim(name) == result.roster[id].name })
  }

  claim if saved.notice.departed.is_empty() { now == was }

  roster = with_trimmed_names(saved.roster)
  departed = saved.notice.departed.map(name => Text(unicode.trim(name)))

  // The notice has whoever had opted out and seemed to have left. If a space was all that hid them,
  // they're opted out again, and the notice keeps only those who really left.
  ledger = with_opt_outs(saved.ledger.value, roster, departed)
  really_left = departed.filter(name => find(roster, name) is none)
  Saved { ledger: Flat(ledger), roster, notice: Notice { ..saved.notice, departed: really_left } }
}

// A name keeps its spaces only if that's all that tells it from another row's.
fn with_trimmed_names(roster: Roster) -> Roster {
  claim result.size == roster.size and every id, row in roster {
    (result[id].name == row.name or result[id].name == unicode.trim(row.name))
      and result[id].offer == row.offer
  }

  var trimmed = copy roster
  for id, row in roster {
    name = unicode.trim(row.name)
    if name != row.name and find(trimmed, name) is none { trimmed[id].name = name }
  }

  trimmed
}

fn with_opt_outs(ledger: Ledger, roster: Roster, names: [Text]) -> Ledger {
  proved require ledger.offers.size == roster.size
  claim every id, was in ledger.offers {
    is_opted_out = was.is_opted_out or names.has(roster[id].name)
    result.offers[id] == Offer { ..was, is_opted_out }
  }

  var after = copy ledger
  for id, row in roster {
    if names.has(row.name) { after.set_opted_out(id, true) }
  }

  after
}
