// Controls that show the price of a choice before it's made.
import icons { Icon }
import ../rules/plan { Change }
import ../rules/settings { Setting }
import ../state/desk
import ../state/notices
import ./marks { Price }

// One of a row of radio buttons, which go in a `Choices`.
pub view Choice(group: HtmlName, label: Str, name: Str, is_chosen: Bool, change: Change) {
  <label class="choice">
    <input
      type="radio"
      name={group}
      aria-label={name}
      checked={is_chosen}
      on.change={desk.apply([change])}
    />
    {label}
    <span class="tag"><Price buses={desk.price_of(change)}/></span>
  </label>
}

pub view Choices(label: Str = "", name: Str, children: view()) {
  <div class="setting stacked">
    if not label.is_empty() { <span>{label}</span> }
    <div class="choices" role="radiogroup" aria-label={name}>children()</div>
  </div>
}

// A whole number to type or to step through. `name` is its label for a screen reader.
pub view Stepper(setting: Setting, label: Str, name: Str) {
  live number = setting.value_in(desk.plan)

  fn enter(typed: Str) {
    (low, high) = setting.limits()
    if typed.trim().to_int() is some(wanted) and setting.change_to(wanted) is some(change) {
      desk.apply([change])
    } else {
      notices.show("{name} has to be a whole number from {low} to {high}.", kind: :warning)
    }
  }

  <div class="setting">
    <span>{label}</span>
    <div class="stepper">
      <Step name="{name}: less" change={setting.step(desk.plan, -1)}>
        <Icon name={icons.minus}/>
      </Step>
      <input inputmode="numeric" aria-label={name} value="{@number}" on.change={enter(value)}/>
      <Step name="{name}: more" change={setting.step(desk.plan, 1)}><Icon name={icons.plus}/></Step>
    </div>
  </div>
}

view Step(name: Str, change: Change?, children: view()) {
  <button
    class="plain"
    aria-label={name}
    disabled={change is none}
    on.click={if change is some(step) { desk.apply([step]) }}
  >
    children()
    if change is some(step) {
      <span class="tag"><Price buses={desk.price_of(step)}/></span>
    }
  </button>
}
