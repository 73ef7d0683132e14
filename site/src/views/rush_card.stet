// When the town's two rushes are.
import ../rules/words
import ../state/desk
import ./controls { Stepper }

pub view RushCard() {
  live spans = desk.plan.rushes().map(rush => words.span(rush.start, rush.end))

  <section class="panel rush-card">
    <header>
      <h2>"The rushes"</h2>
      <p class="hint">
        if @spans.is_empty() { "None in the day’s hours" } else { {words.listed(@spans)} }
      </p>
    </header>
    <div class="rush-times">
      <Stepper setting={:morning_start} label="Morning starts (o’clock)" name="Morning rush start"/>
      <Stepper setting={:morning_hours} label="Morning lasts (hours)" name="Morning rush length"/>
      <Stepper
        setting={:afternoon_start}
        label="Afternoon starts (o’clock)"
        name="Afternoon rush start"
      />
      <Stepper
        setting={:afternoon_hours}
        label="Afternoon lasts (hours)"
        name="Afternoon rush length"
      />
    </div>
  </section>
}
