import ../college/larkfield { alumni }
import ../parts { AllowanceLeft, Face, NameLink }
import ../rules/ledger { Ledger }

// Everyone who has been asked for something, beginning with those who have the least left.
pub view Workload(ledger: Ledger) {
  live helpers = alumni.ids()
    .filter(id => ledger.used(id) > 0)
    .sorted_by(id => (ledger.left(id), -ledger.used(id)))

  <div class="workload">
    <h2 class="eyebrow">
      if @helpers.is_empty() {
        "Every allowance is full"
      } else {
        "{@helpers.size.with_noun("person has", "people have")} been asked this term"
      }
    </h2>
    <ul>
      for id in @helpers {
        <li><Face id={id}/><div><NameLink id={id}/><AllowanceLeft id={id}/></div></li>
      }
    </ul>
  </div>
}
