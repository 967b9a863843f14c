import widgets/dialog { Dialog }
import ./parts { Strength }
import ./rules/ties { Headcount, met_each_year, strength, warmth }

const sizes: List<Headcount> = [4, 6, 8, 12, 20, 30, 50, 100, 300, 1000, 2400]

// Explains the scores, and lets the officer try the rule for themselves.
pub view ScoringDialog(on.close) {
  var size_step = 3
  var years = 2

  live size = sizes[@size_step]
  live score = strength(@size, @years)
  live met = met_each_year * @years

  <Dialog aria-label="How ties are judged" on.close={on.close()}>
    <div class="stack">
      <h2>"How ties are judged"</h2>
      <p>
        "Two people are tied only if they were in a class, club or job during the same year. "
        "Say that you get to know {met_each_year} people a year. The score weighs that against the size of the group."
      </p>
      <label>
        "A group of {Int(@size).with_commas()} people"
        <input type="range" id="size" min="0" max={sizes.size - 1} value={edit @size_step}/>
      </label>
      <label>
        "{@years.with_noun("year", "years")} together"
        <input type="range" id="years" min="1" max="10" value={edit @years}/>
      </label>
      <div class="gauge warmth-{warmth(@score).name}"><div style.width="{@score}%"></div></div>
      <div class="row" role="status">
        <span class="sum">"100 × {@met} ÷ ({@met} + {@size}), rounded up"</span>
        <span class="end"><Strength score={@score}/></span>
      </div>
      <p>
        "A chain breaks where two people barely know each other, so routes are ranked by their weakest link."
      </p>
      <button class="primary" on.click={on.close()}>"Got it"</button>
    </div>
  </Dialog>
}
