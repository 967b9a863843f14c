// These call the rules without a page, so both rosters can be anything.
import format { Flat }
import random
import ../college/larkfield { fresh_ledger }
import ../helpers { row_of, saved_text }
import ../rules/ledger { Offer }
import ../rules/opening { start_term }
import ../rules/saving { Saved }
import ./rosters {
  Entry, by_name, network_from, opened, reopened, roster_from, todays_entries, work_on,
}

test "an opt-out stays with its member when two rows are swapped" {
  var ledger = copy fresh_ledger, entries = copy todays_entries
  ledger.set_opted_out(row_of("Poppy"), true)
  entries.swap(row_of("Poppy"), row_of("Omar"))
  (after, rows) = (reopened(ledger, todays_entries, entries), roster_from(entries))
  expect after.is_opted_out(row_of("Poppy", rows)) and not after.is_opted_out(row_of("Omar", rows))
}

// Next year's file, in a new order. A few have left, joined or been renamed, and a few have had
// their allowance, their mark or their groups changed.
fn next_year(entries: [Entry], year: Int, edit rng: random.Rng) -> List<Entry> {
  var next = List<Entry>()
  for was in entries {
    var entry = copy was
    match rng.below(60) {
      0 => continue
      1 => entry = was.renamed("{was.member.name} {year}")
      2 => {
        next.push(was)
        entry = was.renamed("{was.member.name} Jr. {year}")
      }
      3..=9 => entry.offer.is_opted_out = not was.offer.is_opted_out
      10..=19 => entry.offer.allowance = rng.below(7)
      20..=23 => entry.member.stints = entries[rng.below(entries.size)].member.stints
      else => {}
    }

    next.push(entry)
  }

  rng.shuffle(edit next)
  next
}

test "however the file changes from year to year, each name keeps its own offer and requests" {
  set_time_limit(120s)
  var rng = random.new(each(1, 2, 3)), entries = copy todays_entries, ledger = copy fresh_ledger
  var outcomes = Set<(Bool, Bool)>()
  for year in 2027..2067 {
    work_on(edit ledger, network_from(entries), edit rng)
    next = next_year(entries, year, edit rng)
    (network, rows, roster) = (network_from(next), roster_from(entries), roster_from(next))
    var saved = Saved { ledger: Flat(ledger), roster: rows }
    found = opened(saved_text(ledger, rows), next)

    var requests = by_name(ledger, rows), offers = List<Offer>()
    for row in roster {
      var offer = row.offer
      if rows.find_where(was => was.name == row.name) is some(id) {
        offer = ledger.offers[id]
        if row.offer.is_opted_out and not rows[id].offer.is_opted_out {
          offer.is_opted_out = true
          for edit request in requests {
            is_theirs = request.helper == row.name
              or (request.sender == row.name and request.seeker != row.name)
            if is_theirs and request.status == :waiting { request.status = :canceled }
          }
        }
      }

      offers.push(offer)
    }

    names = roster.map(row => row.name)
    var gone = Set<Text>(), unlinked = Set<List<Text>>()
    for request in requests {
      pair = [request.sender, request.helper].sorted()
      for name in pair.filter(name => not names.has(name)) { gone.add(name) }
      if pair.filter_map(name => names.find(name)) is [one, other]
          and network.tie(one, other) is none {
        unlinked.add(pair)
      }
    }

    outcomes.add((gone.is_empty(), unlinked.is_empty()))
    expect (found.misfit() is none) == (gone.is_empty() and unlinked.is_empty())
    expect found.term() == ledger.term
    var after = found.ledger() else fresh_ledger
    if found.misfit() is some(misfit) {
      expect misfit.gone.size == gone.size and misfit.gone.all(name => gone.has(name))
      expect misfit.unlinked.size == unlinked.size
        and misfit.unlinked.all(pair => unlinked.has([pair.0, pair.1].sorted()))
      expect misfit.used == names.map(name => {
        by_name(ledger, rows)
          .count(request => request.helper == name and request.status != :canceled)
      })

      expect misfit.offers == offers
      expect start_term(edit saved, ledger.term, network, roster)
      after = saved.ledger.value
      expect after.term == ledger.term + 1
      requests.clear()
    }

    expect after.offers == offers and by_name(after, roster) == requests
    (entries, ledger) = (next, after)
  }

  expect outcomes.has((true, true)) and outcomes.has((true, false)) and outcomes.has((false, true))
}
