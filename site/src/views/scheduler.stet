// Advice, which is only given when it's asked for.
import icons { Icon }
import ../rules/advice
import ../rules/news
import ../rules/plan { Plan }
import ../rules/words
import ../state/desk

pub view Scheduler() {
  // The answer is only good for the plan that was asked about.
  var asked_about: Plan? = none

  <section class="panel scheduler" tabindex="-1" aria-live="polite">
    <h2>"The scheduler"</h2>
    if @asked_about == desk.plan {
      <Answer plan={desk.plan}/>
    } else {
      <p class="hint">
        "Tries every link and departure time, and leaves your detours, frequencies and rests alone."
      </p>
      <button on.click={@asked_about = desk.plan}>
        <Icon name={icons.lightbulb}/>"Find a better plan"
      </button>
    }
    if desk.plan.varies() {
      <p class="hint">"The plan varies, so it counts connections a day."</p>
    }
  </section>
}

view Answer(plan: Plan) {
  live found = advice.suggestions(plan)
  live total = advice.counted_transfers(desk.roster).size
  live per_day: Str = if plan.varies() { " a day" } else { "" }

  if @found.is_empty() {
    <p>"No other links or departure times would save a bus or add a connection."</p>
  }
  for i, suggestion in @found key i {
    score = suggestion.score
    outcome = "{words.buses(score.buses)}, {score.connections} of {@total} connections{@per_day}"
    <div class="suggestion">
      <p><b>{outcome}</b><span class="hint">{news.describe(suggestion.changes)}</span></p>
      <button class="small" aria-label="Use {outcome}" on.click={desk.apply(suggestion.changes)}>
        "Use"
      </button>
    </div>
  }
}
