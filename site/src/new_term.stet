// The button that starts a new term, which is on Requests and in a notice.
import widgets/dialog
import ./desk

action ask_to_start_term() {
  skip if running

  term = desk.term
  detail = "This clears every request and refills every allowance. Anyone who opted out stays out."
  if await dialog.confirm(
    "Start a new term?",
    detail: detail,
    accept: "Clear and start",
    is_destructive: true,
  ) {
    desk.start_term(term)
  }
}

pub view NewTermButton() {
  <button on.click={ask_to_start_term()}>"Start a new term"</button>
}
