test "a no that's taken straight back leaves the ledger as it was, with nothing to spare" {
  var ledger = ledger_of([1, 1, 1, 1])
  expect ledger.draft([0, 1, 2, 3])
  no = each(0..3)
  for id in 0..no { ledger.agree(id) }
  before = copy ledger
  ledger.decline(no)
  ledger.take_back(no)
  expect ledger == before
  for id in 0..3 { ledger.take_back(id) }
  expect ledger == before
}

test "taking back a no restores nothing in another introduction" {
  var ledger = ledger_of([3, 3, 3, 3])
  expect ledger.draft([0, 1, 2]) and ledger.draft([0, 1, 3])
  ledger.decline(0)
  ledger.take_back(0)
  expect statuses(ledger) == [:waiting, :waiting, :canceled, :waiting]
  expect ledger.restore(2)
}

test "a no is taken back, but a request stays canceled if its people can no longer be asked" {
  var ledger = ledger_of([2, 2, 2, 2, 2])
  expect ledger.draft([0, 1, 2, 3, 4])
  ledger.agree(0)
  ledger.decline(1)
  wanted: List<Status> = match each(0..5) {
    0 => {
      expect ledger.draft([1, 3]) and ledger.draft([2, 3])
      [:waiting, :canceled, :waiting]
    }
    1 => {
      expect ledger.draft([0, 3])
      ledger.decline(4)
      [:waiting, :canceled, :waiting]
    }
    2 => {
      ledger.set_opted_out(3, true)
      [:waiting, :canceled, :canceled]
    }
    3 => {
      ledger.set_opted_out(2, true)
      [:canceled, :canceled, :waiting]
    }
    else => {
      ledger.set_opted_out(1, true)
      [:canceled, :waiting, :waiting]
    }
  }

  ledger.take_back(1)
  expect statuses(ledger)[1..4] == wanted and not ledger.has_refused(0, 2)
}

test "taking back a no gives a graduate no second introduction to one person" {
  (first, last, wanted) = each(
    (Status.waiting, Status.waiting, Status.canceled),
    (Status.waiting, Status.canceled, Status.canceled),
    (Status.agreed, Status.agreed, Status.canceled),
    (Status.agreed, Status.canceled, Status.waiting),
  )
  var ledger = ledger_of([3, 3, 3, 3])
  expect ledger.draft([0, 1, 3])
  ledger.decline(0)
  expect ledger.draft([0, 2, 3])
  for (id, status) in [(2, first), (3, last)] {
    if status == :agreed { ledger.agree(id) }
    if status == :canceled { ledger.cancel(id) }
  }

  ledger.take_back(0)
  expect statuses(ledger) == [wanted, wanted, first, last] and ledger.can_ask_for(0, 1)
}

test "taking back a no keeps a later yes that the first release saved, but revives no twin" {
  var ledger = twins([(:waiting, :agreed)])
  ledger.decline(0)
  ledger.take_back(0)
  expect statuses(ledger) == [:waiting, :agreed]

  ledger = twins([(:agreed, :waiting), (:waiting, :canceled)])
  ledger.decline(1)
  ledger.take_back(1)
  expect statuses(ledger) == [:agreed, :canceled, :waiting, :canceled]
}

test "a no can't be taken back while a follow-up rests on it, whatever its answer" {
  var ledger = carried_on()
  match each(0..4) {
    0 => {}
    1 => ledger.agree(2)
    2 => ledger.decline(2)
    else => {
      // A follow-up can't rest on its own yes.
      ledger.agree(2)
      ledger.decline(3)
    }
  }

  before = copy ledger
  ledger.take_back(1)
  expect ledger == before and ledger.follow_up_resting_on(1) == ledger.requests[2]
}

test "a canceled follow-up lets its no be taken back, and is restored only after another" {
  var ledger = carried_on()
  ledger.cancel(2)
  ledger.take_back(1)
  expect statuses(ledger) == [:agreed, :waiting, :canceled, :waiting]
  expect not ledger.restore(2) and ledger.obstacle_to(ledger.requests[2]) == :no_taken_back
  expect json.try_decode<Ledger>(json.encode(ledger)) == ledger
  ledger.decline(1)
  expect ledger.restore(2)
}

test "a follow-up that has two yeses to rest on lets just one of their nos be taken back" {
  var ledger = ledger_of([4, 4, 4, 4, 4])
  expect ledger.draft([0, 1, 2]) and ledger.draft([0, 1, 3])
  for id in [0, 2] {
    ledger.agree(id)
    ledger.decline(id + 1)
  }

  expect ledger.draft([0, 1, 4], from: Yes { term: 0, id: 0 })
  (first, second) = each((1, 3), (3, 1))
  for id in [first, second] { ledger.take_back(id) }
  expect statuses(ledger)[first] == :waiting and statuses(ledger)[second] == :declined
}
