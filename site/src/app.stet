import calls { CallError }
import icons { Icon }
import router
import widgets/dialog
import widgets/toasts
import ./browse/group_page
import ./browse/groups
import ./browse/people
import ./browse/profile
import ./desk
import ./notices { Notices }
import ./planner/planner
import ./planner/wishes { address_of }
import ./requests/requests
import ./rules/ledger { Ledger }
import ./scoring { ScoringDialog }

// The requests are never cleared unless the officer has said yes.
claim before desk.start_term { dialog.confirm(title: "Start a new term?") returned true }
claim before Ledger.start_term { dialog.confirm(title: "Start a new term?") returned true }

// Nor is a request that was shown with a yes ever canceled unasked.
claim before desk.cancel(step) {
  step.request.status != :agreed or dialog.confirm(title: "Cancel this yes?") returned true
}

// A no cancels other requests, so it's never recorded unasked.
claim before desk.decline { dialog.confirm(title: "Record this no?") returned true }
claim before Ledger.decline { dialog.confirm(title: "Record this no?") returned true }

// Only the officer's own changes write to storage. Anything else could go around the ledger's
// rules, or let an old copy of the page save its roster over a newer one.
claim never uses Storage.set except [
  desk.draft,
  desk.agree,
  desk.decline,
  desk.take_back,
  desk.cancel,
  desk.restore,
  desk.call_off,
  desk.set_opted_out,
  desk.adjust_allowance,
  desk.start_term,
]

pub view Layout(children: view()) {
  var is_explaining = false

  live section = router.segments().first() else ""
  live waiting = desk.ledger?.requests.count(request => request.status == :waiting) else 0

  <div class="shell">
    <header>
      <a class="brand" href="/"><Icon name={icons.flame}/>"A Warm Introduction"</a>
      <nav>
        <a href={address_of(desk.wish_to_resume)} aria-current={if @section == "" { "page" }}>
          <Icon name={icons.waypoints}/>"Routes"
        </a>
        <a href="/people" aria-current={if @section == "people" { "page" }}>
          <Icon name={icons.users}/>"People"
        </a>
        <a href="/groups" aria-current={if @section == "groups" { "page" }}>
          <Icon name={icons.landmark}/>"Groups"
        </a>
        <a href="/requests" aria-current={if @section == "requests" { "page" }}>
          <Icon name={icons.mail}/>"Requests"
          if @waiting > 0 { <span class="badge primary">"{@waiting}"</span> }
        </a>
      </nav>
      <div class="row">
        <button class="ghost" aria-label="How ties are judged" on.click={@is_explaining = true}>
          <Icon name={icons.scale}/><span class="wide-only">"How ties are judged"</span>
        </button>
      </div>
    </header>
    <main class="flow">
      <Notices/>
      children()
    </main>
    if @is_explaining { <ScoringDialog on.close={@is_explaining = false}/> }
    <dialog.ConfirmDialog/>
    <toasts.ToastList/>
  </div>
}

pub view NotFound() {
  <title>"Not found"</title>
  <div class="empty">
    <h1>"There's nothing at this address"</h1>
    <a href="/">"Find a route instead"</a>
  </div>
}

view Elsewhere(_: CallError) at else in Layout { <NotFound/> }
