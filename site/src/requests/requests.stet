// The screen that has the drafted letters.
import icons { Icon }
import ../app { Layout }
import ../college/larkfield { member }
import ../desk
import ../new_term { NewTermButton }
import ../planner/wishes { address_of }
import ../rules/introductions { Introduction, introductions_in }
import ../rules/ledger { Ledger }
import ../rules/routes { Goal, Wish }
import ./letter_card { LetterCard }
import ./workload { Workload }

view Requests() at "/requests" in Layout {
  <title>"Requests · A Warm Introduction"</title>
  <header>
    <hgroup>
      <h1>"Requests"</h1>
      <p>
        "Each takes one from its helper's allowance, and canceling gives it back. The page sends nothing, so copy a letter when its turn comes."
      </p>
    </hgroup>
    if desk.ledger is some(ledger) and not ledger.requests.is_empty() { <NewTermButton/> }
  </header>
  if desk.ledger is some(ledger) {
    <Introductions ledger={ledger}/>
  } else {
    <div class="empty">
      <Icon name={icons.mail}/>
      <h2>"The letters are put away for now"</h2>
      <p>"They'll be here again, just as they were, once the roster fits them."</p>
    </div>
  }
}

view Introductions(ledger: Ledger) {
  live drafted = introductions_in(ledger)

  if @drafted.is_empty() {
    <div class="empty">
      <Icon name={icons.mail}/>
      <h2>"Nobody has been asked for anything yet"</h2>
      <p>"Choose a route, and a letter for each hop will be waiting here."</p>
      <a class="button primary" href="/">"Find a route"</a>
    </div>
  } else {
    <Workload ledger={ledger}/>
    <div class="introductions">
      for introduction in @drafted { <Letters introduction={introduction}/> }
    </div>
  }
}

view Letters(introduction: Introduction) {
  live stage = introduction.stage()
  live seeker = member(introduction.seeker())
  live target = member(introduction.target())
  live has_target_refused =
    desk.ledger is some(ledger) and ledger.has_refused(introduction.seeker(), introduction.target())
  live goal: Goal = if @has_target_refused {
    :anyone_in(@target.field)
  } else {
    :person(introduction.target())
  }

  live retry = Wish { seeker: introduction.seeker(), goal: @goal, max_go_betweens: desk.last_limit }

  <div class="introduction">
    <div class="row">
      <h2>"{@seeker.name} → {@target.name}"</h2>
      <span class="stage badge" class.success={@stage == :made} class.danger={@stage == :broken}>
        {@stage.label}
      </span>
      match @stage {
        :under_way | :broken => <button
          class="small end"
          on.click={desk.call_off(introduction.term(), introduction.number)}
        >
          "Cancel all that are waiting"
        </button>
        // The planner is only for graduates, and would open somebody else's routes.
        :called_off | :declined if not @seeker.is_graduate() => <small class="muted end">
          "{@seeker.first_name()} now has a job."
        </small>
        :called_off | :declined => <a class="button small end" href={address_of(@retry)}>
          "Find another route"
        </a>
        :made => {}
      }
    </div>
    <ol class="letters">
      for at, step in introduction.steps {
        <LetterCard
          step={step}
          number={at + 1}
          next={introduction.steps.get(at + 1)?.request.helper}
          retry={@retry}
        />
      }
    </ol>
    if @stage == :broken {
      <p class="alert warning">
        "A canceled request has left a gap in this chain. Restore it, or cancel the rest to free their helpers."
      </p>
    }
  </div>
}
