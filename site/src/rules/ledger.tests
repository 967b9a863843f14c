fn ledger_of(allowances: [Allowance]) -> Ledger {
  Ledger(allowances.map(allowance => Offer { allowance }))
}

fn all_left(ledger: Ledger) -> List<Int> {
  List.filled_by(ledger.offers.size, id => ledger.left(id))
}

test "a chain takes one from each helper, and nothing from the seeker" {
  var ledger = ledger_of([2, 2, 3, 1])
  expect ledger.draft([0, 2, 3])
  expect ledger.requests.map(request => (request.sender, request.helper)) == [(0, 2), (2, 3)]
  expect all_left(ledger) == [2, 2, 2, 0]
}

test "a chain that can't be drafted in full takes nothing" {
  var ledger = ledger_of([2, 2, 0, 2, 2])
  ledger.set_opted_out(4, true)
  refused: List<List<MemberId>> = [
    [],
    [0],
    [0, 1, 2, 3],
    [0, 1, 4, 3],
    [0, 1, 3, 1],
    [0, 1, 0],
    [0, 9],
  ]
  for chain in refused { expect not ledger.draft(chain) }
  expect ledger.requests.is_empty()
}

test "nobody is asked twice to meet the same seeker" {
  var ledger = ledger_of([3, 3, 3, 3])
  expect ledger.draft([0, 1, 3])
  expect not ledger.draft([0, 2, 3])
  expect ledger.draft([2, 1, 3])
  ledger.call_off(0)
  expect ledger.draft([0, 2, 3])
}

test "a graduate gets no second introduction to someone while the first has a waiting request" {
  var ledger = ledger_of([3, 3, 3, 3])
  expect ledger.draft([0, 1, 3])
  ledger.cancel(1)
  expect not ledger.draft([0, 2, 3]) and not ledger.draft([0, 3])
  expect ledger.draft([2, 3]) and ledger.draft([0, 3, 2])
  ledger.cancel(0)
  expect ledger.draft([0, 2, 3])
}

// Member 0 has been introduced to 2 by way of 1, once for each pair of statuses. The first release
// saved some of these that can no longer come about.
fn twins(introductions: [(Status, Status)]) -> Ledger {
  var requests = List<Request>()
  for (first, last) in introductions {
    request = Request { introduction: requests.size, seeker: 0, target: 2, sender: 0, helper: 1 }
    requests.push(Request { ..request, status: first })
    requests.push(Request { ..request, sender: 1, helper: 2, status: last })
  }

  Ledger { offers: List.filled(3, Offer { allowance: 3 }), requests }
}

test "a request is restored beside a twin only if that has been called off or declined" {
  (first, last, is_called_off) = each(
    (Status.waiting, Status.waiting, false),
    (Status.agreed, Status.waiting, false),
    (Status.waiting, Status.canceled, false),
    (Status.canceled, Status.waiting, false),
    (Status.agreed, Status.agreed, false),
    (Status.agreed, Status.canceled, true),
    (Status.canceled, Status.agreed, true),
    (Status.canceled, Status.canceled, true),
    (Status.agreed, Status.declined, true),
  )
  var ledger = twins([(:canceled, :canceled), (first, last)])
  expect ledger.obstacle_to(ledger.requests[0])
    == if is_called_off { none } else { some(Obstacle.twin(0, 2)) }
  expect ledger.restore(0) == is_called_off
}

test "canceling twice gives back only one" {
  var ledger = ledger_of([2, 2, 2, 2])
  expect ledger.draft([0, 1, 2]) and ledger.draft([0, 1, 3])
  ledger.cancel(0)
  ledger.cancel(0)
  expect all_left(ledger) == [2, 1, 1, 1]
}

test "yeses can be canceled only from the end of their own chain" {
  var ledger = ledger_of([2, 2, 2, 2])
  expect ledger.draft([0, 1, 2, 3]) and ledger.draft([1, 0])
  for id in 0..4 { ledger.agree(id) }
  for id in 0..2 { ledger.cancel(id) }
  expect all_left(ledger) == [1, 1, 1, 1]
  for id in reverse 0..3 { ledger.cancel(id) }
  expect all_left(ledger) == [1, 2, 2, 2]
}

test "opting out cancels the requests to and from a go-between, but not their own" {
  var ledger = ledger_of([2, 2, 2, 2])
  expect ledger.draft([0, 1, 2, 3]) and ledger.draft([1, 0])
  ledger.set_opted_out(1, true)
  expect ledger.requests.map(request => request.status)
    == [:canceled, :canceled, :waiting, :waiting]
  expect all_left(ledger) == [1, 2, 2, 1]
}

test "an allowance stays between what's used and the most allowed" {
  var ledger = ledger_of([2, 2])
  expect ledger.draft([0, 1])
  expect not ledger.set_allowance(1, 0) and not ledger.set_allowance(1, 7)
  expect ledger.set_allowance(1, 1) and not ledger.can_ask(1)
  expect ledger.set_allowance(1, 6) and ledger.left(1) == 5
}

test "changing an allowance doesn't opt anyone back in" {
  var ledger = ledger_of([2, 2])
  ledger.set_opted_out(1, true)
  expect ledger.set_allowance(1, 5)
  expect ledger.offers == [Offer { allowance: 2 }, Offer { allowance: 5, is_opted_out: true }]
}

test "helpers agree in order, and calling off leaves their favors counted" {
  var ledger = ledger_of([2, 2, 2, 2])
  expect ledger.draft([0, 1, 2, 3]) and ledger.draft([1, 2])
  ledger.agree(1)
  ledger.agree(0)
  ledger.call_off(0)
  expect ledger.requests.map(request => request.status) == [:agreed, :canceled, :canceled, :waiting]
  expect all_left(ledger) == [2, 1, 1, 2]
}

test "calling off one route to a person leaves the graduate's other routes to them" {
  var ledger = twins([(:waiting, :canceled), (:waiting, :canceled), (:waiting, :waiting)])
  ledger.call_off(2)
  expect ledger.requests.map(request => request.status)
    == [:waiting, :canceled, :canceled, :canceled, :waiting, :waiting]
  expect all_left(ledger) == [3, 1, 2]
}

test "a request can't be restored once its allowance has gone to another" {
  var ledger = ledger_of([1, 1, 1])
  expect ledger.draft([0, 1])
  ledger.cancel(0)
  expect ledger.draft([2, 1])
  expect not ledger.restore(0) and ledger.obstacle_to(ledger.requests[0]) == :used_up(1)
  ledger.cancel(1)
  expect ledger.restore(0) and not ledger.restore(0)
}

test "restoring can't ask someone twice to meet the same seeker" {
  var ledger = ledger_of([3, 3])
  expect ledger.draft([0, 1])
  ledger.cancel(0)
  expect ledger.draft([0, 1])
  expect ledger.obstacle_to(ledger.requests[0]) == :already_meeting(1)
}

test "a graduate who has opted out can still be helped" {
  var ledger = ledger_of([2, 2, 2])
  ledger.set_opted_out(0, true)
  expect ledger.draft([0, 1, 2])
  ledger.cancel(0)
  expect ledger.restore(0) and ledger.is_next(0)
}

test "a restored request is held while it leads to someone who said yes and then opted out" {
  var ledger = ledger_of([2, 2, 2, 2])
  expect ledger.draft([0, 1, 2, 3])
  for id in 0..3 { ledger.agree(id) }
  ledger.requests[0].status = :canceled  // The first release allowed this.
  expect ledger.restore(0)
  member = each(2, 3)
  ledger.set_opted_out(member, true)
  expect ledger.opted_out_ahead(0) == member and not ledger.is_next(0)
  ledger.set_opted_out(member, false)
  expect ledger.is_next(0)
}

test "a chain goes on if a go-between opts out after passing it on" {
  var ledger = ledger_of([2, 2, 2, 2])
  expect ledger.draft([0, 1, 2, 3])
  for id in 0..2 { ledger.agree(id) }
  ledger.set_opted_out(1, true)
  expect ledger.is_next(2)
}

fn statuses(ledger: Ledger) -> List<Status> { ledger.requests.map(request => request.status) }

test "only a request that's ready to send can get a no, which settles its whole introduction" {
  var ledger = ledger_of([2, 2, 2, 2])
  expect ledger.draft([0, 1, 2, 3])
  ledger.decline(1)
  ledger.agree(0)
  ledger.decline(0)
  expect statuses(ledger) == [:agreed, :waiting, :waiting]

  ledger.decline(1)
  for id in 0..3 {
    ledger.cancel(id)
    expect not ledger.restore(id)
  }

  expect statuses(ledger) == [:agreed, :declined, :canceled] and all_left(ledger) == [2, 1, 1, 2]
  expect ledger.draft([0, 1, 3])
}

test "a no cancels what else its helper had to answer for that graduate, and nothing more" {
  var ledger = ledger_of([4, 4, 4, 4, 4])
  expect ledger.draft([0, 1, 2]) and ledger.draft([0, 1, 3]) and ledger.draft([0, 1, 4])
  expect ledger.draft([2, 1])
  ledger.agree(0)
  ledger.decline(2)
  expect statuses(ledger)
    == [:agreed, :waiting, :declined, :canceled, :canceled, :waiting, :waiting]
  expect all_left(ledger) == [4, 1, 3, 4, 3] and ledger.is_next(1)
  expect not ledger.restore(4) and ledger.obstacle_to(ledger.requests[4]) == :said_no(0, 1)
}

test "someone who said no can be asked for others, and for that graduate only in a new term" {
  var ledger = ledger_of([3, 3, 3])
  expect ledger.draft([0, 1])
  ledger.decline(0)
  expect not ledger.draft([0, 1]) and not ledger.draft([0, 1, 2]) and not ledger.draft([0, 2, 1])
  expect ledger.draft([2, 1])
  ledger.start_term()
  expect ledger.draft([0, 1])
}

test "a later yes that the first release saved stands after a no, so nobody is asked twice" {
  var ledger = twins([(:waiting, :agreed)])
  ledger.decline(0)
  ledger.cancel(1)
  expect statuses(ledger) == [:declined, :agreed] and not ledger.draft([0, 2])
}

test "a follow-up is drafted only to a go-between who said yes to that graduate before a no" {
  var ledger = ledger_of([4, 4, 4, 4, 4])
  expect ledger.draft([0, 1, 2, 3])
  for id in 0..2 { ledger.agree(id) }
  yes = Yes { term: 0, id: 1 }
  expect not ledger.draft([0, 2, 4], from: yes)

  ledger.decline(2)
  refused: List<List<MemberId>> = [[0, 2], [0, 1, 4], [1, 2, 4], [0, 2, 3]]
  for chain in refused { expect not ledger.draft(chain, from: yes) }
  for (term, id) in [(1, 1), (0, -1), (0, 2), (0, 3), (0, Int.max_value())] {
    expect ledger.giver_of(Yes { term, id }, 0) is none
  }

  expect ledger.draft([0, 2, 4], from: yes) and all_left(ledger) == [4, 3, 2, 3, 3]
  expect ledger.requests.map(request => request.is_follow_up) == [false, false, false, true, false]
}

test "a no that's taken straight back leaves the ledger as it was, with nothing to spare" {
  var ledger = ledger_of([1, 1, 1, 1])
  expect ledger.draft([0, 1, 2, 3])
  no = each(0..3)
  for id in 0..no { ledger.agree(id) }
  before = copy ledger
  ledger.decline(no)
  ledger.take_back(no)
  expect ledger == before
  for id in 0..3 { ledger.take_back(id) }
  expect ledger == before
}

test "taking back a no restores nothing in another introduction" {
  var ledger = ledger_of([3, 3, 3, 3])
  expect ledger.draft([0, 1, 2]) and ledger.draft([0, 1, 3])
  ledger.decline(0)
  ledger.take_back(0)
  expect statuses(ledger) == [:waiting, :waiting, :canceled, :waiting]
  expect ledger.restore(2)
}

test "a no is taken back, but a request stays canceled if its people can no longer be asked" {
  var ledger = ledger_of([2, 2, 2, 2, 2])
  expect ledger.draft([0, 1, 2, 3, 4])
  ledger.agree(0)
  ledger.decline(1)
  wanted: List<Status> = match each(0..5) {
    0 => {
      expect ledger.draft([1, 3]) and ledger.draft([2, 3])
      [:waiting, :canceled, :waiting]
    }
    1 => {
      expect ledger.draft([0, 3])
      ledger.decline(4)
      [:waiting, :canceled, :waiting]
    }
    2 => {
      ledger.set_opted_out(3, true)
      [:waiting, :canceled, :canceled]
    }
    3 => {
      ledger.set_opted_out(2, true)
      [:canceled, :canceled, :waiting]
    }
    else => {
      ledger.set_opted_out(1, true)
      [:canceled, :waiting, :waiting]
    }
  }

  ledger.take_back(1)
  expect statuses(ledger)[1..4] == wanted and not ledger.has_refused(0, 2)
}

test "taking back a no gives a graduate no second introduction to one person" {
  (first, last, wanted) = each(
    (Status.waiting, Status.waiting, Status.canceled),
    (Status.waiting, Status.canceled, Status.canceled),
    (Status.agreed, Status.agreed, Status.canceled),
    (Status.agreed, Status.canceled, Status.waiting),
  )
  var ledger = ledger_of([3, 3, 3, 3])
  expect ledger.draft([0, 1, 3])
  ledger.decline(0)
  expect ledger.draft([0, 2, 3])
  for (id, status) in [(2, first), (3, last)] {
    if status == :agreed { ledger.agree(id) }
    if status == :canceled { ledger.cancel(id) }
  }

  ledger.take_back(0)
  expect statuses(ledger) == [wanted, wanted, first, last] and ledger.can_ask_for(0, 1)
}

test "taking back a no keeps a later yes that the first release saved, but revives no twin" {
  var ledger = twins([(:waiting, :agreed)])
  ledger.decline(0)
  ledger.take_back(0)
  expect statuses(ledger) == [:waiting, :agreed]

  ledger = twins([(:agreed, :waiting), (:waiting, :canceled)])
  ledger.decline(1)
  ledger.take_back(1)
  expect statuses(ledger) == [:agreed, :canceled, :waiting, :canceled]
}

// Member 1 has said yes and 2 no, and member 0 has carried on from that yes.
fn carried_on() -> Ledger {
  var ledger = ledger_of([4, 4, 4, 4, 4])
  expect ledger.draft([0, 1, 2])
  ledger.agree(0)
  ledger.decline(1)
  expect ledger.draft([0, 1, 3], from: Yes { term: 0, id: 0 })
  ledger
}

test "a no can't be taken back while a follow-up rests on it, whatever its answer" {
  var ledger = carried_on()
  match each(0..4) {
    0 => {}
    1 => ledger.agree(2)
    2 => ledger.decline(2)
    else => {
      // A follow-up can't rest on its own yes.
      ledger.agree(2)
      ledger.decline(3)
    }
  }

  before = copy ledger
  ledger.take_back(1)
  expect ledger == before and ledger.follow_up_resting_on(1) == ledger.requests[2]
}

test "a canceled follow-up lets its no be taken back, and is restored only after another" {
  var ledger = carried_on()
  ledger.cancel(2)
  ledger.take_back(1)
  expect statuses(ledger) == [:agreed, :waiting, :canceled, :waiting]
  expect not ledger.restore(2) and ledger.obstacle_to(ledger.requests[2]) == :no_taken_back
  expect json.try_decode<Ledger>(json.encode(ledger)) == ledger
  ledger.decline(1)
  expect ledger.restore(2)
}

test "a follow-up that has two yeses to rest on lets just one of their nos be taken back" {
  var ledger = ledger_of([4, 4, 4, 4, 4])
  expect ledger.draft([0, 1, 2]) and ledger.draft([0, 1, 3])
  for id in [0, 2] {
    ledger.agree(id)
    ledger.decline(id + 1)
  }

  expect ledger.draft([0, 1, 4], from: Yes { term: 0, id: 0 })
  (first, second) = each((1, 3), (3, 1))
  for id in [first, second] { ledger.take_back(id) }
  expect statuses(ledger)[first] == :waiting and statuses(ledger)[second] == :declined
}

type Person = Size where it < 4

type Deed =
  | draft(Person, Person, Person)
  | follow_up(u8, Person)
  | agree(u8)
  | decline(u8)
  | take_back(u8)
  | cancel(u8)
  | restore(u8)
  | call_off(u8)
  | opt(Person, Bool)
  | allow(Person, Allowance)

fn perform(edit ledger: Ledger, deed: Deed) {
  count = ledger.requests.size
  match deed {
    :draft(seeker, helper, target) => _ = ledger.draft([seeker, helper, target])
    :follow_up(pick, target) => {
      (seeker, helper) =
        (ledger.requests[pick % count].seeker, ledger.requests[pick % count].helper)
      _ = ledger.draft([seeker, helper, target], from: Yes { term: 0, id: pick % count })
    }
    :agree(pick) => ledger.agree(pick % count)
    :decline(pick) => ledger.decline(pick % count)
    :take_back(pick) => ledger.take_back(pick % count)
    :cancel(pick) => ledger.cancel(pick % count)
    :restore(pick) => _ = ledger.restore(pick % count)
    :call_off(pick) => ledger.call_off(ledger.requests[pick % count].introduction)
    :opt(member, is_out) => ledger.set_opted_out(member, is_out)
    :allow(member, allowance) => _ = ledger.set_allowance(member, allowance)
  }
}

test "after any term's work, the ledger reads back and nothing sendable leads to an opt-out" (
  deeds: List<Deed>,
) {
  var ledger = ledger_of([2, 2, 3, 3])
  expect ledger.draft([0, 1, 2, 3])
  for deed in deeds {
    perform(edit ledger, deed)
    for id, request in ledger.requests {
      if not ledger.is_next(id) { continue }
      ahead = ledger.requests[id..].filter(later => later.introduction == request.introduction)
      expect not ahead.any(later => ledger.offers[later.helper].is_opted_out)
    }
  }

  expect json.try_decode<Ledger>(json.encode(ledger)) == ledger
}

test "after any term's work, a no that's taken straight back leaves its introduction as it was" (
  deeds: List<Deed>,
) {
  var ledger = carried_on()
  for deed in deeds { perform(edit ledger, deed) }
  for id, no in ledger.requests {
    if not ledger.is_next(id) { continue }
    var after = copy ledger
    after.decline(id)
    declined = copy after.requests
    after.take_back(id)
    for at, was in ledger.requests {
      expect after.requests[at]
        == if was.introduction == no.introduction { was } else { declined[at] }
    }
  }
}
