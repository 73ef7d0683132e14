// The settings that belong to no one route.
import ../rules/plan { Links }
import ../rules/words
import ../state/desk
import ./controls { Choice, Choices, Stepper }

pub view TownCard() {
  <section class="panel">
    <h2>"At the square"</h2>
    <Choices label="Link routes" name="Linked routes">
      for links in Links.all {
        <Choice
          group="links"
          label={links.label}
          name="Link {links.label}"
          is_chosen={desk.plan.links == links}
          change={:links(links)}
        />
      }
    </Choices>
    <p class="hint">
      "A bus may come in on one linked route and go out on another, so they share their spare minutes."
    </p>
    <Stepper setting={:changing_time} label="Time to change (min)" name="Changing time"/>
    <Stepper setting={:longest_wait} label="Longest wait (min)" name="Longest wait"/>
    <Stepper setting={:first_hour} label="Day starts (o’clock)" name="First hour"/>
    <Stepper setting={:last_hour} label="Day ends (o’clock)" name="Last hour"/>

    // This comes last, so that it doesn't move a button that's being pressed.
    if not desk.plan.can_connect() {
      needed = words.minutes(desk.plan.changing_time)
      <p role="alert" style.color="var(--bad)">
        "Nothing can connect, since riders need {needed} to change and wait only {desk.plan.longest_wait}."
      </p>
    }
  </section>
}
