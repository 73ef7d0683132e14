import icons { Icon }
import ../rules/plan { Plan }
import ../state/desk
import ../state/sharing

pub view Toolbar() {
  <div class="row toolbar">
    <button
      class="ghost icon"
      aria-label="Undo"
      data-tip="Undo"
      disabled={not desk.can_undo}
      on.click={desk.step_back()}
    >
      <Icon name={icons.undo_2}/>
    </button>
    <button
      class="ghost icon"
      aria-label="Redo"
      data-tip="Redo"
      disabled={not desk.can_redo}
      on.click={desk.step_forward()}
    >
      <Icon name={icons.redo_2}/>
    </button>
    <button class="ghost" disabled={desk.plan == Plan {}} on.click={desk.adopt(Plan {})}>
      "Start over"
    </button>
    <button class="ghost" on.click={sharing.copy_link()}>
      <Icon name={icons.link}/>"Copy link"
    </button>
    <button on.click={Window.print()}><Icon name={icons.printer}/>"Print"</button>
  </div>
}
