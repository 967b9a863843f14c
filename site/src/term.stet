// Starting a new term, and the notice that offers it when the saved requests don't fit the roster.
import widgets/dialog
import ./desk
import ./rules/opening { Misfit }

action ask_to_start_term() {
  skip if running

  term = desk.ledger.term
  detail = "This clears every request and refills every allowance. Anyone who opted out stays out."
  if await dialog.confirm(
    "Start a new term?",
    detail: detail,
    accept: "Clear and start",
    is_destructive: true,
  ) {
    desk.start_term(term)
  }
}

pub view NewTermButton() {
  <button on.click={ask_to_start_term()}>"Start a new term"</button>
}

pub view MisfitNotice(misfit: Misfit) {
  <div class="alert warning misfit" role="status">
    <p><b>"This term's requests are kept, but they don't fit this page's roster."</b></p>
    <ul>
      for name in misfit.gone {
        <li>"{name} is in this term's requests and has left the roster."</li>
      }
      for at, pair in misfit.unlinked key at {
        <li>"{pair.0} and {pair.1} are no longer linked, and a request needs their tie."</li>
      }
    </ul>
    <p>
      "You can reload, in case this is an old copy of the page, put the roster back, or start a new term. "
      "Until then, the page offers no routes and makes no other change."
    </p>
    <NewTermButton/>
  </div>
}
