import test_tabs { css, open_tab }
import ../college/larkfield { alumni, fresh_ledger }
import ../helpers {
  declined_after, left_on_requests, open_first_release_requests, press_on_profile, record_no,
  save_in,
}
import ../rules/introductions { Stage }
import ../rules/ledger { Ledger }
import ../rules/network { MemberId }

with test_tabs

test "choosing a route drafts a letter for each hop, and takes one from each helper" {
  tab = open_tab("/requests")
  tab.click("Find a route")
  tab.click("Draft 3 requests")
  tab.reload()
  expect tab.texts(css(".letter .name")) == ["Poppy Lang", "Greta Hoffman", "Rafael Duarte"]
  expect tab.texts(css("nav .badge")) == ["3"]
  tab.click("Copy the letter to Poppy")
  expect (tab.copied() else "").contains(
    "introduce me to Greta Hoffman, as a step toward meeting Rafael"
  )

  tab.visit("/?goal=greta-hoffman")
  expect tab.texts(css(".chain .allowance")) == ["2 of 3 left", "1 of 2 left"]
  expect tab.count(css(".arc.spent")) == 3 and tab.count(css("#dot-rafael-duarte .spent")) == 1
}

test "it's the open route that's drafted" {
  tab = open_tab("/")
  tab.click(css(".names", text: "Maya → Poppy → Nell"))
  tab.click("Draft 2 requests")
  expect tab.texts(css(".letter .name")) == ["Poppy Lang", "Nell Abernathy"]

  // Poppy's tie to Nell is only familiar.
  words = tab.texts(css(".letter:last-child .words p"))
  expect words[0] == "Dear Nell,"
  expect words[1].starts_with("You may remember that we took Advanced Poetry together in 2020.")
}

test "each helper agrees in turn, until the introduction is made" {
  tab = open_tab("/")
  tab.click("Draft 3 requests")
  expect not tab.is_visible("Greta said yes")
  tab.click("Poppy said yes")
  expect tab.texts(css(".letter .eyebrow"))
    == ["1. Agreed", "2. Ready to send", "3. Waiting its turn"]
  expect tab.texts(css("nav .badge")) == ["2"]
  tab.click("Greta said yes")
  tab.click("Rafael said yes")
  expect tab.texts(css(".stage")) == ["Introduced"]
  tab.visit("/?goal=rafael-duarte")
  expect tab.is_visible("Rafael Duarte has already been asked to meet Maya.")
}

test "canceling breaks a chain, which can be mended or called off" {
  tab = open_tab("/")
  tab.click("Draft 3 requests")
  tab.click("Cancel the request to Greta")
  expect tab.texts(css(".stage")) == ["Broken"]
  tab.click("Restore the request to Greta")
  expect tab.texts(css(".stage")) == ["Under way"]
  tab.click("Cancel all that are waiting")
  tab.click("Find another route")
  expect tab.value("Hopes to meet") == "Rafael Duarte"
  expect tab.texts(css(".chain .allowance")) == ["3 of 3 left", "2 of 2 left", "3 of 3 left"]
}

test "when another tab uses up a helper, this one routes around them and says why" {
  here = open_tab("/?goal=odile-marchand&via=2")
  expect here.texts(css(".names"))[0] == "Maya → Poppy → Greta → Odile"
  there = open_tab("/")
  there.click("Draft 3 requests")
  there.visit("/?goal=greta-hoffman")
  there.click("Draft 2 requests")
  expect not here.texts(css(".names")).any(names => names.contains("Greta"))
  expect here.texts(css(".forgone"))
    == ["A route with a weakest link of 63 was passed over. Greta Hoffman has no allowance left."]
}

test "no letter can be sent toward someone who has since opted out" {
  tab = open_tab("/")
  tab.click("Draft 3 requests")
  expect tab.is_visible("Copy the letter to Poppy")
  tab.click(css(".letter .name", text: "Greta Hoffman"))
  tab.click("Opt Greta out")
  tab.click("Opt out")
  tab.back()
  expect tab.texts(css(".letter .eyebrow")) == ["1. On hold", "2. Canceled", "3. Canceled"]
  expect tab.texts(css(".letter button")) == ["Cancel"]
}

test "a restored letter can't be sent toward someone who opted out after saying yes" {
  tab = open_first_release_requests([[:canceled, :agreed, :agreed]])
  tab.click(css(".letter .name", text: "Greta Hoffman"))
  tab.click("Opt Greta out")
  tab.back()
  tab.click("Restore the request to Poppy")
  expect tab.texts(css(".letter .eyebrow")) == ["1. On hold", "2. Agreed", "3. Agreed"]
  expect tab.texts(css(".letter:first-child .row > *")) == ["Greta has opted out.", "Cancel"]
}

test "the workload shows each refund as it happens" {
  tab = open_tab("/")
  tab.click("Draft 3 requests")
  tab.visit("/?goal=greta-hoffman")
  tab.click("Draft 2 requests")
  expect tab.texts(css(".workload .name")) == ["Greta Hoffman", "Poppy Lang", "Rafael Duarte"]
  expect tab.texts(css(".workload .allowance")) == ["0 of 2 left", "1 of 3 left", "2 of 3 left"]
  expect tab.count(css(".workload .spent")) == 5

  tab.click(css(".introduction:first-child [aria-label='Cancel the request to Poppy']"))
  expect tab.texts(css(".workload .allowance")) == ["0 of 2 left", "2 of 3 left", "2 of 3 left"]
  tab.click("Cancel the request to Rafael")
  expect tab.texts(css(".workload h2")) == ["2 people have been asked this term"]
}

test "a new term asks first, refills allowances, and remembers who opted out" {
  tab = open_tab("/people/ingrid-vance")
  tab.click("Opt Ingrid out")
  tab.click("Routes")
  tab.click("Draft 3 requests")
  tab.click("Start a new term")
  tab.press("escape")
  expect tab.count(css(".letter")) == 3

  tab.click("Start a new term")
  tab.click("Clear and start")
  tab.click("Find a route")
  expect tab.texts(css(".chain .allowance")) == ["3 of 3 left", "2 of 2 left", "3 of 3 left"]
  expect tab.count(css("#dot-ingrid-vance .slash")) == 1
}

test "a helper who is used up looks so on every screen, until one introduction is called off" {
  tab = open_tab("/")
  tab.click("Draft 3 requests")
  tab.visit("/?goal=greta-hoffman")
  tab.click("Draft 2 requests")
  tab.click("Routes")
  expect tab.count(css("#dot-greta-hoffman.resting")) == 1
  tab.visit("/people?search=greta")
  expect tab.texts(css("tbody td")).ends_with(["Used up", "0 of 2 left"])
  tab.click("Greta Hoffman")
  expect tab.texts(css(".offer a")) == ["Helping Maya reach Rafael Duarte", "Meeting Maya Okafor"]

  tab.click("Meeting Maya Okafor")
  tab.click(css(".introduction:first-child button", text: "Cancel all that are waiting"))
  expect tab.texts(css(".stage")) == ["Called off", "Under way"]
  tab.visit("/people/greta-hoffman")
  expect tab.texts(css(".offer a")) == ["Helping Maya reach Rafael Duarte"]
  tab.click("Routes")
  expect tab.count(css("#dot-greta-hoffman.resting")) == 0
}

test "each button acts on its own request, when two introductions have the same people" {
  tab = open_first_release_requests([
    [:waiting, :waiting, :canceled],
    [:waiting, :waiting, :waiting],
  ])
  expect tab.count(css("main > .alert")) == 0
  expect tab.texts(css(".letter .name"))[..3] == tab.texts(css(".letter .name"))[3..]
  expect tab.texts(css(".letter small")) == ["Rafael has since been asked by another route."]

  tab.click("Poppy said yes")
  tab.click(css(".introduction:first-child [aria-label='Cancel the request to Greta']"))
  expect tab.texts(css(".introduction:first-child .letter small"))
    == ["Maya has another introduction to Rafael."]
  tab.click(css(".introduction:last-child button", text: "Cancel all that are waiting"))
  tab.click("Restore the request to Greta")
  expect tab.texts(css(".introduction:first-child .eyebrow"))
    == ["1. Agreed", "2. Ready to send", "3. Waiting its turn"]
  expect tab.texts(css(".introduction:last-child .eyebrow"))
    == ["1. Canceled", "2. Canceled", "3. Canceled"]
}

test "a request can't be restored while its helper has nothing left, and the page says why" {
  tab = open_tab("/")
  tab.click("Draft 3 requests")
  tab.click("Cancel the request to Greta")
  tab.click(css(".letter .name", text: "Greta Hoffman"))
  for _ in 0..2 { tab.click("Lower the allowance") }
  tab.back()
  expect tab.texts(css(".status-canceled .row > *")) == ["Greta has no allowance left."]
}

test "a graduate who opts out keeps her requests, and can restore one" {
  tab = open_tab("/")
  tab.click("Draft 3 requests")
  tab.visit("/people/maya-okafor")
  tab.click("Opt Maya out")
  tab.visit("/requests")
  tab.click("Cancel the request to Poppy")
  tab.click("Restore the request to Poppy")
  expect tab.texts(css(".letter .eyebrow"))[0] == "1. Ready to send"
}

test "an opt-out also cancels what another tab drafted while it was being confirmed" {
  here = open_tab("/")
  here.click("Draft 3 requests")
  here.click(css(".letter .name", text: "Greta Hoffman"))
  here.click("Opt Greta out")
  there = open_tab("/?goal=greta-hoffman")
  there.click("Draft 2 requests")
  here.click("Opt out")
  expect there.texts(css(".letter .eyebrow"))
    == ["1. On hold", "2. Canceled", "1. On hold", "2. Canceled", "3. Canceled"]
}

test "a later introduction's letters name its own people" {
  tab = open_tab("/")
  tab.click("Draft 3 requests")
  tab.visit("/?seeker=kenji-mori")
  tab.click("Draft 4 requests")
  (helper, favor) = each(
    ("Lucía", "introduce me to Amara Diallo, as a step toward meeting Nico Baptiste?"),
    ("Ingrid", "introduce Kenji to Nico Baptiste?"),
    ("Nico", "spare Kenji twenty minutes?"),
  )
  tab.click("Copy the letter to {helper}")
  expect (tab.copied() else "").contains(favor)
}

test "a broken chain has to be called off before it's drafted again, and then stays off" {
  tab = open_tab("/")
  tab.click("Draft 3 requests")
  tab.click("Cancel the request to Rafael")
  tab.visit("/?goal=rafael-duarte")
  expect tab.texts(css(".names")) == []
  expect tab.texts(css(".routes p"))
    == ["Maya's introduction to Rafael Duarte is broken. It must be restored or called off first."]
  tab.visit("/")
  expect tab.texts(css(".names")) == [
    "Maya → Poppy → Omar → Dev",
    "Maya → Jonah → Zadie → Dev",
    "Maya → Poppy → Greta → Odile",
    "Maya → Tess → Caleb",
  ]

  tab.visit("/requests")
  tab.click("Cancel all that are waiting")
  tab.click("Routes")
  tab.click("Draft 3 requests")
  expect tab.texts(css(".workload .name"))[0] == "Greta Hoffman"
  expect tab.texts(css(".workload .allowance"))[0] == "1 of 2 left"
  expect tab.texts(css(".status-canceled .row > *")) == [
    "Maya has another introduction to Rafael.",
    "Maya has another introduction to Rafael.",
    "Rafael has since been asked by another route.",
  ]
}

test "the planner says that an introduction is broken, wherever its gap is, and not otherwise" {
  tab = open_tab("/")
  tab.click("Draft 3 requests")
  planner = open_tab("/?goal=rafael-duarte")
  for name in ["Poppy", "Greta", "Rafael"] {
    expect planner.texts(css(".routes p")) == ["Rafael Duarte has already been asked to meet Maya."]
    tab.click("Cancel the request to {name}")
    expect planner.has_text(css(".routes"), "It must be restored or called off first.")
    tab.click("Restore the request to {name}")
  }
}

test "Maya is told of her own introduction to Rafael, and Samir of his spent allowance" {
  tab = open_tab("/")
  tab.click("Draft 3 requests")
  press_on_profile(tab, "rafael-duarte", ["Lower the allowance", "Lower the allowance"])
  (mayas, samirs) =
    (open_tab("/?goal=rafael-duarte"), open_tab("/?seeker=samir-haddad&goal=rafael-duarte"))
  used_up = "Rafael Duarte has no allowance left, and won't be asked."
  expect mayas.texts(css(".routes p")) == ["Rafael Duarte has already been asked to meet Maya."]
  expect samirs.texts(css(".routes p")) == [used_up]

  tab.visit("/requests")
  tab.click("Cancel the request to Greta")
  expect mayas.texts(css(".routes p"))
    == ["Maya's introduction to Rafael Duarte is broken. It must be restored or called off first."]
  expect samirs.texts(css(".routes p")) == [used_up]
  expect tab.has_text(css(".alert"), "A canceled request has left a gap in this chain.")

  tab.click("Cancel all that are waiting")
  expect tab.texts(css(".workload h2")) == ["Every allowance is full"]
}

test "only the last yes of a chain can be canceled, and that asks first" {
  tab = open_tab("/")
  tab.click("Draft 3 requests")
  for name in ["Poppy", "Greta", "Rafael"] { tab.click("{name} said yes") }
  expect tab.texts(css(".letter .row")) == ["Copy", "Copy", "Copy Cancel"]
  tab.click("Cancel the request to Rafael")
  expect tab.has_text(css("dialog"), "Restore won't bring the yes back")
  tab.click("Keep the yes")
  expect tab.texts(css(".stage")) == ["Introduced"]

  tab.click("Cancel the request to Rafael")
  tab.click("Cancel the request")
  expect tab.is_visible("Cancel the request to Greta")
  expect not tab.is_visible("Cancel the request to Poppy")
  tab.visit("/?goal=rafael-duarte")
  expect tab.texts(css(".open .names")) == ["Maya → Poppy → Greta → Rafael"]
  expect tab.texts(css(".chain .allowance")) == ["2 of 3 left", "1 of 2 left", "3 of 3 left"]
}

// A ledger with one introduction, of two hops.
fn introduction_for(seeker: MemberId, stage: Stage) -> Ledger {
  var ledger = copy fresh_ledger, chain: List<MemberId> = [seeker]
  for hop in 0..2 {
    next =
      alumni.contacts(chain[hop]).first_where(one => one.id != seeker and ledger.can_ask(one.id))
    chain.push(next?.id else panic("everyone knows someone who can be asked"))
  }

  expect ledger.draft(chain)
  match stage {
    :under_way => {}
    :broken => ledger.cancel(0)
    :made => for id in 0..2 { ledger.agree(id) }
    :called_off => ledger.call_off(0)
    :declined => {
      expect ledger.set_allowance(chain[1], 2)
      ledger.agree(0)
      ledger.decline(1)
    }
  }

  ledger
}

// Any member may have been a graduate when their introduction was drafted.
test "whoever an introduction is for, at any stage, its links open no other graduate's routes" {
  set_time_limit(120s)
  stage = Stage.all[each(0..Stage.all.size)]
  tab = open_tab("/requests")
  for seeker, one in alumni.members {
    save_in(tab, introduction_for(seeker, stage))
    expect tab.has_text(css(".introduction h2"), "{one.name} → ")
    expect tab.texts(css(".stage")) == [stage.label]
    to_routes = css(".introduction a:not([href^='/people/'])")
    links = tab.texts(to_routes)
    for link in links {
      tab.click(link)
      expect tab.value("Graduate") == one.slug()
      tab.back()
    }

    expect links.size == match stage {
      :called_off if one.is_graduate() => 1
      :declined if one.is_graduate() => 2
      else => 0
    }
  }
}

test "a no asks first, settles its introduction, and leads to a route without that helper" {
  tab = open_tab("/")
  tab.click("Draft 3 requests")
  expect tab.texts(css(".letter button")).filter(label => label.contains("said"))
    == ["Poppy said yes", "Poppy said no"]
  tab.click("Poppy said yes")
  before = tab.stored(:local, "ledger")
  tab.click("Greta said no")
  expect tab.has_text(css("dialog"), "A no stands until it's taken back or a new term begins.")
  tab.click("Keep waiting")
  expect tab.stored(:local, "ledger") == before

  record_no(tab, "Greta")
  tab.reload()
  expect tab.texts(css(".stage")) == ["Declined"]
  expect tab.texts(css(".letter .eyebrow")) == ["1. Agreed", "2. Declined", "3. Canceled"]
  expect tab.texts(css(".introduction button")) == ["Take back Greta's no"]
  expect tab.texts(css(".letter .row > *"))
    == ["Carry on from Poppy", "Take back Greta's no", "This introduction was declined."]
  expect left_on_requests(tab, ["Poppy", "Greta", "Rafael"])
    == ["2 of 3 left", "1 of 2 left", "all"]

  tab.click("Find another route")
  expect tab.texts(css(".open .names, .open .score b"))
    == ["Maya → Jonah → Wren → Ingrid → Rafael", "63"]
  tab.click("Draft 4 requests")
  expect tab.texts(css(".stage")) == ["Under way", "Declined"]
}

test "a no breaks the graduate's other introduction through that helper, and nobody else's" {
  tab = open_tab("/people/greta-hoffman")
  tab.click("Raise the allowance")
  for (address, names) in [
    ("/?goal=rafael-duarte", "Maya → Poppy → Greta → Rafael"),
    ("/?goal=odile-marchand", "Maya → Poppy → Greta → Odile"),
    ("/?seeker=kenji-mori&goal=greta-hoffman", "Kenji → Tomás → Darius → Greta"),
  ] {
    tab.visit(address)
    tab.click(css(".names", text: names))
    tab.click("Draft 3 requests")
  }

  tab.click(css(".introduction:last-child button", text: "Poppy said yes"))
  record_no(tab, "Greta")
  expect tab.texts(css(".stage")) == ["Under way", "Broken", "Declined"]
  expect tab.texts(css(".letter .eyebrow"))[..6] == [
    "1. Ready to send", "2. Waiting its turn", "3. Waiting its turn",
    "1. On hold", "2. Canceled", "3. On hold",
  ]
  expect tab.texts(css(".introduction:nth-child(2) .status-canceled .row > *"))
    == ["Greta said no for Maya."]
  expect left_on_requests(tab, ["Greta", "Poppy", "Odile", "Rafael"])
    == ["1 of 3 left", "1 of 3 left", "1 of 2 left", "all"]
}

test "another route is to the field of someone who said no, from a called-off introduction too" {
  tab = open_tab("/?goal=greta-hoffman")
  tab.click("Draft 2 requests")
  tab.click("Cancel all that are waiting")
  tab.visit("/")
  tab.click("Draft 3 requests")
  tab.click("Poppy said yes")
  record_no(tab, "Greta")
  tab.click(css(".introduction:last-child a", text: "Find another route"))
  expect tab.value("Hopes to meet") == "someone in food"

  save_in(tab, declined_after(2))
  tab.click("Requests")
  tab.click("Find another route")
  expect tab.value("Hopes to meet") == "someone in publishing"
}
