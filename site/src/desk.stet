// The alumni officer's desk, which holds all that the page remembers.
import format { Flat }
import storage
import widgets/toasts
import ./college/larkfield { alumni, current_roster, first_release_roster, fresh_ledger }
import ./planner/wishes { read_wish, usual_limit }
import ./rules/introductions { Step }
import ./rules/ledger { Ledger, Yes }
import ./rules/network { MemberId }
import ./rules/opening { Availability }
import ./rules/routes { Wish }
import ./rules/saving { Saved, read_ledger, read_offers }

const saved_key = "ledger"
const untouched = Saved { ledger: Flat(fresh_ledger), roster: current_roster }

// The first slot is never written. It reads the same text as the second, and stands in for it if
// the requests can't be read.
live saved_offers = storage.slot(saved_key, untouched, from_text: read_saved_offers)
live saved = storage.slot(saved_key, @saved_offers.value, from_text: read_saved)

live opened = opening.open(@saved.value, alumni, current_roster)

// There's either a ledger or a misfit, so a screen has to say what it does without the requests.
pub live ledger = @opened.ledger()
pub live misfit = @opened.misfit()
pub live has_misfit = @misfit is not none

pub live term = @opened.term()
pub live notice = @opened.notice
pub live has_lost_offers = @saved_offers.is_unreadable

pub fn availability_of(id: MemberId) -> Availability { @opened.availability_of(id) }

// The wish that the officer last looked at, so that browsing can lead back to it.
pub var last_wish = read_wish("", "", usual_limit)

// Browsing doesn't lead back to a yes that can't be carried on from.
pub live wish_to_resume = if @ledger is some(ledger)
    and @last_wish.helper_in(ledger) is some(id)
    and ledger.can_ask_for(@last_wish.seeker, id) {
  @last_wish
} else {
  Wish { ..@last_wish, from: none }
}

// The limit on go-betweens that she last chose, which links to the planner carry.
pub var last_limit = usual_limit

pub fn choose_limit(limit: u8) { @last_limit = limit }

pub fn remember(wish: Wish) {
  @last_wish = wish

  // An address can choose a limit too. One that gives none has the usual limit, which is no choice.
  if wish.max_go_betweens != usual_limit { choose_limit(wish.max_go_betweens) }
}

fn read_saved(text: Str) -> Saved? { read_ledger(text, first_release_roster) }

fn read_saved_offers(text: Str) -> Saved? { read_offers(text, first_release_roster) }

const not_done = "Another tab has changed the requests, so that wasn't done."
const not_drafted = "Someone on that route can no longer be asked, so nothing was drafted."
const partly_back = "The no is taken back, but not every letter could wait again. Each one that's still canceled says why."

fn warn(text: Str) { toasts.show(text, kind: :warning) }

// Each of the officer's changes but a new term goes through here. A button acts only on what it was
// shown for, which another tab may since have changed, so that's tested on the newest ledger as
// part of the change. Returns none, and tells her, if the change wasn't tried.
fn change_if<R: Owned>(
  is_as_shown: pure fn(Ledger) -> Bool,
  make_change: pure fn(edit Ledger) -> R,
) -> R? {
  outcome = @saved.change(
    it => opening.change_if(edit it, alumni, current_roster, is_as_shown, make_change)
  )
  if outcome is none { warn(not_done) }
  outcome
}

// Another tab can take away the yes that a route carries on from, or use up someone on the route.
pub fn draft(chain: [MemberId], from: Yes?) -> Bool {
  is_drafted = change_if(
    it => from is not some(yes) or it.giver_of(yes, chain[0]) is not none,
    it => it.draft(chain, from: from),
  ) else return false

  if not is_drafted { warn(not_drafted) }
  is_drafted
}

pub fn agree(step: Step) {
  _ = change_if(it => step.is_current(it), it => it.agree(step.id))
}

// A change to another letter of its chain can put this one on hold.
pub fn decline(step: Step) {
  _ = change_if(it => step.is_current(it) and it.is_next(step.id), it => it.decline(step.id))
}

// A follow-up that another tab has drafted or restored can come to rest on this no.
pub fn take_back(step: Step) {
  has_gap = change_if(
    it => step.is_current(it) and it.follow_up_resting_on(step.id) is none,
    it => {
      it.take_back(step.id)
      it.has_gap(step.request.introduction)
    },
  )

  if has_gap == true { warn(partly_back) }
}

pub fn cancel(step: Step) {
  _ = change_if(
    it => step.is_current(it) and not it.is_declined(step.request.introduction),
    it => it.cancel(step.id),
  )
}

pub fn restore(step: Step) {
  _ = change_if(it => step.is_current(it), it => it.restore(step.id))
}

pub fn call_off(shown_term: Int, introduction: Int) {
  _ = change_if(it => it.term == shown_term, it => it.call_off(introduction))
}

// An opt-out that would cancel no request is as good in one term as in another.
pub fn set_opted_out(shown_term: Int, member: MemberId, is_opted_out: Bool) {
  _ = change_if(
    it => it.term == shown_term
      or not is_opted_out
      or not it.requests.any(request => request.waits_on(member)),
    it => it.set_opted_out(member, is_opted_out),
  )
}

pub fn adjust_allowance(member: MemberId, change: Int) {
  _ = change_if(_ => true, it => it.set_allowance(member, it.offers[member].allowance + change))
}

pub fn start_term(after: Int) {
  is_started = @saved.change(it => opening.start_term(edit it, after, alumni, current_roster))
  if not is_started { warn(not_done) }
}
