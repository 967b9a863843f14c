// A name that ends in "!" is marked as opted out, and the mark isn't part of the name.
fn roster_of(names: [Str]) -> Roster? {
  Roster.of(names.map(name => {
    Row { name: name.replace("!", ""), offer: Offer { allowance: 2, is_opted_out: name.has('!') } }
  }))
}

fn carried(ledger: Ledger, was: [Str], now: [Str], departed: [Text] = []) -> Ledger? {
  carry_over(ledger, try roster_of(was), try roster_of(now), departed)
}

// Ann is being introduced to Cy by way of Bo, and Di has opted out.
fn at_work() -> Ledger {
  var ledger = Ledger([1, 3, 4, 5].map(allowance => Offer { allowance }))
  expect ledger.draft([0, 1, 2])
  ledger.set_opted_out(3, true)
  ledger
}

const four: List<Str> = ["Ann", "Bo", "Cy", "Di"]

test "no two rows have one name" {
  expect roster_of(["Ann", "Bo", "Ann!"]) is none and roster_of(["Ann", "Bo", "Anna"]) is not none
}

test "offers and requests follow their names, and a new name starts as the file says" {
  ledger =
    carried(at_work(), four, ["Di", "Ed!", "Cy", "Ann", "Flo", "Bo"]) else panic("nobody left")
  expect ledger.offers.map(offer => (offer.allowance, offer.is_opted_out))
    == [(5, true), (2, true), (4, false), (1, false), (2, false), (3, false)]
  expect ledger.requests.map(request => (request.sender, request.helper)) == [(3, 5), (5, 2)]
}

test "a ledger isn't carried over if a request names someone who has left, even a canceled one" {
  var ledger = at_work()
  if each(true, false) { ledger.call_off(0) }
  gone = each("Ann", "Bo", "Cy", "Di")
  expect (carried(ledger, four, four.filter(name => name != gone)) is none) == (gone != "Di")
}

test "a new mark opts someone out, but an old one doesn't, and losing one opts nobody in" {
  var wanted = at_work()
  wanted.set_opted_out(1, true)
  expect carried(at_work(), four, ["Ann", "Bo!", "Cy", "Di"]) == wanted
  expect carried(at_work(), ["Ann", "Bo!", "Cy", "Di!"], ["Ann", "Bo!", "Cy", "Di"]) == at_work()
}

test "someone who left while opted out still is when they come back" {
  ledger = carried(at_work(), four, ["Ann", "Bo", "Cy", "Ed", "Flo"], departed: ["Ed"])
  expect ledger?.offers.map(offer => offer.is_opted_out) == [false, false, false, true, false]
}
