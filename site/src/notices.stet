// The notices about what's saved, which are at the top of every screen.
import ./desk
import ./new_term { NewTermButton }
import ./rules/opening { Misfit }

pub view Notices() {
  if desk.has_lost_offers {
    <p class="alert warning">
      "What this browser had saved couldn't be read, so the term has started over, and any opt-outs and allowances that you had set are lost. "
      "Set them again under People before you draft a request."
    </p>
  } else if desk.notice.has_lost_requests {
    <p class="alert warning">
      "The requests that this browser had saved couldn't be read, so the term has started over. Opt-outs and allowances have been kept."
    </p>
  }
  if desk.misfit is some(misfit) { <MisfitNotice misfit={misfit}/> }
  for at, name in desk.notice.departed key at {
    <p class="alert warning">
      "{name} had opted out, and is no longer in the list of members. If they've been renamed, "
      if desk.has_misfit { "and you start a new term, " }
      "opt them out again under People."
    </p>
  }
}

view MisfitNotice(misfit: Misfit) {
  <div class="alert warning misfit" role="status">
    <p><b>"This term's requests are kept, but they don't fit this page's roster."</b></p>
    <ul>
      for name in misfit.gone {
        <li>"{name} is in this term's requests and has left the roster."</li>
      }
      for at, pair in misfit.unlinked key at {
        <li>"{pair.0} and {pair.1} are no longer linked, and a request needs their tie."</li>
      }
    </ul>
    <p>
      "You can reload, in case this is an old copy of the page, put the roster back, or start a new term. "
      "Until then, the page offers no routes and makes no other change."
    </p>
    <NewTermButton/>
  </div>
}
