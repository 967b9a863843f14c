import calls { CallError }
import icons { Icon }
import router
import ./planner/planner

pub view Layout(children: view()) {
  live section = router.segments().first() else ""

  <div class="shell">
    <header>
      <a class="brand" href="/"><Icon name={icons.flame}/>"A Warm Introduction"</a>
      <nav>
        <a href="/" aria-current={if @section == "" { "page" }}>
          <Icon name={icons.waypoints}/>"Routes"
        </a>
      </nav>
      <div class="muted wide-only">"Larkfield College alumni office"</div>
    </header>
    <main class="flow">children()</main>
  </div>
}

pub view NotFound() {
  <title>"Not found"</title>
  <div class="empty">
    <h1>"There's nothing at this address"</h1>
    <a href="/">"Find a route instead"</a>
  </div>
}

view Elsewhere(error: CallError) at else in Layout { <NotFound/> }
