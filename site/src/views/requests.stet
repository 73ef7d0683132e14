// The council's requests. One that has been met keeps its stamp when the plan moves on.
import icons { Icon }
import storage
import ../rules/council { Request }
import ../state/desk
import ../state/notices

live stamps = storage.slot("stamps", Set<Request>())
live score = council.noon_score(desk.plan)
live kept_score = council.noon_score(desk.kept_plan)
live met_now = Request.all.filter(request => request.is_met(desk.kept_plan, @kept_score))

task award_stamps {
  restart on @met_now

  for request in @met_now.filter(it => not @stamps.value.has(it)) {
    @stamps.change(it => _ = it.add(request))
    notices.show("The council approves: {request.title}.", kind: :success)
  }
}

pub view Requests() {
  <section class="panel requests">
    <header>
      <h2>"The council asks"</h2>
      <p class="hint tally">"{@stamps.value.size} of {Request.all.size} approved"</p>
    </header>
    <div>
      for request in Request.all { <Letter request={request}/> }
    </div>
    if desk.plan.varies() {
      <p class="hint">
        "The council counts every bus, but only usual frequencies, all-day detours and noon’s connections."
      </p>
    }
  </section>
}

view Letter(request: Request) {
  <details name="request" class={request.name} open={request == :school}>
    <summary>
      <span>{request.title}</span>
      if @stamps.value.has(request) { <span class="stamp">"Approved"</span> }
    </summary>
    <ul>
      for i, condition in request.conditions(desk.plan, @score) key i {
        <li class.met={condition.is_met}>
          <Icon name={if condition.is_met { icons.circle_check } else { icons.circle_dashed }}/>
          <span class="sr-only">
            if condition.is_met { "Met: " } else { "Not yet: " }
          </span>
          {condition.text}
        </li>
      }
    </ul>
  </details>
}
