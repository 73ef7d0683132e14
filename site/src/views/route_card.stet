// One route's settings, with a bar that shows how its minutes turn into buses.
import icons { Icon }
import ../rules/plan { Period, headways }
import ../rules/pools { Pool }
import ../rules/town { Detour, Route, direct_minutes }
import ../rules/words
import ../state/desk
import ./controls { Choice, Choices, Stepper }
import ./marks { Price, RouteMark }

pub view RouteCard(route: Route) {
  live pool = Pool(desk.roster, route)
  live partners = @pool.routes.filter(other => other != route)
  live differs_in_rush = desk.plan.service(route).rush_headway is not none
    or desk.plan.cycle_minutes(route, :rush) != desk.plan.cycle_minutes(route, :usual)

  name = "Route {route.number}"

  <section class="panel route-card route-{route.number}" aria-label={name}>
    <header>
      <h2><RouteMark route={route}/>" {route.title}"</h2>
      <p class="pool">
        <b>{words.buses(@pool.buses())}</b>
        match @partners {
          [] => {}
          [partner] => " shared with {partner.number}"
          else => " shared by all"
        }
      </p>
    </header>
    <CycleBar route={route} period={:usual} is_linked={not @partners.is_empty()}/>
    <div>
      for detour in route.detours() {
        <DetourSwitch detour={detour}/>
        if desk.plan.detours.has(detour) { <DetourPeriods detour={detour}/> }
      }
    </div>
    <Choices label="Minutes between buses" name="{name} frequency">
      for headway in headways {
        <Choice
          group="headway-{route.number}"
          label="{headway}"
          name="{name} every {headway} minutes"
          is_chosen={desk.plan.service(route).headway == headway}
          change={:headway(route, headway)}
        />
      }
    </Choices>
    <Stepper setting={:rest(route)} label="Rest after a trip (min)" name="{name} rest"/>
    <Stepper setting={:leaves_at(route)} label="Leaves at (min past)" name="{name} departure"/>
    <RushFrequency route={route}/>

    // These come last, so that they don't move a button that's being pressed.
    if @differs_in_rush {
      <CycleBar route={route} period={:rush} is_linked={not @partners.is_empty()}/>
    }
    <OverlapLine route={route} pool={@pool}/>
  </section>
}

view OverlapLine(route: Route, pool: Pool) {
  // Linked cards get the line together. In a narrow window one is above another, so it keeps room
  // for the line, which would otherwise push the lower card's buttons about.
  keeps_room = pool.routes.any(it => it.number > route.number)
    and pool.routes.any(it => desk.plan.can_overlap(it))

  if pool.overlap() is some(overlap) {
    cost = overlap.buses.with_noun("more bus", "more buses")
    <p class="hint overlap">
      "Longer trips overlap the start of the rush, which costs {cost} at {words.time_of_day(overlap.minute)}."
    </p>
  } else if keeps_room {
    <p class="hint overlap room"></p>
  }
}

view RushFrequency(route: Route) {
  service = desk.plan.service(route)
  name = "Route {route.number}"

  <Choices label="Minutes between buses in the rush" name="{name} rush frequency">
    <Choice
      group="rush-headway-{route.number}"
      label="Same"
      name="{name} the same in the rush"
      is_chosen={service.rush_headway is none}
      change={:rush_headway(route, none)}
    />
    for headway in service.rush_headways() {
      <Choice
        group="rush-headway-{route.number}"
        label="{headway}"
        name="{name} every {headway} minutes in the rush"
        is_chosen={service.rush_headway == headway}
        change={:rush_headway(route, headway)}
      />
    }
  </Choices>
}

view DetourSwitch(detour: Detour) {
  live is_on = desk.plan.detours.has(detour)
  live price = desk.price_of(:detour(detour, not @is_on))

  <label class="detour-switch">
    <input
      type="checkbox"
      role="switch"
      aria-label="Route {detour.route.number} via {detour.place.title}"
      checked={@is_on}
      on.change={desk.apply([:detour(detour, checked)])}
    />
    <span>"via {detour.place.title} " <span class="hint">"+{detour.minutes} min"</span></span>
    if @is_on and @price != 0 { <small class="hint">"if off"</small> }
    <Price buses={@price}/>
  </label>
}

const periods: List<Period?> = [none, :rush, :usual]

view DetourPeriods(detour: Detour) {
  name = "Route {detour.route.number} via {detour.place.title}"

  <div class="detour-periods">
    <Choices name="{name}: when">
      for i, period in periods key i {
        <Choice
          group="period-{detour.name}"
          label={period_label(period)}
          name="{name}: {period_label(period)}"
          is_chosen={desk.plan.only_in.get(detour) == period}
          change={:detour_period(detour, period)}
        />
      }
    </Choices>
  </div>
}

table period_label(period: Period?) -> Str {
  none         => "All day"
  some(:rush)  => "Rush only"
  some(:usual) => "Outside the rush"
}

// The bar is an hour wide. Each box is the time between two departures, and a route that's on its
// own needs a bus for every box that its cycle reaches into, however slightly.
view CycleBar(route: Route, period: Period, is_linked: Bool) {
  service = desk.plan.service(route)
  headway = service.headway_in(period)
  cycle = desk.plan.cycle_minutes(route, period)
  alone = desk.plan.buses_alone(route, period)

  <figure class="cycle">
    <div class="boxes" aria-hidden="true">
      for _ in 0..alone {
        <span class="box" style.width="{percent_of_hour(headway)}%">
          <Icon name={icons.bus}/>
        </span>
      }
    </div>
    <div class="spans" aria-hidden="true">
      <span class="driving" style.width="{percent_of_hour(direct_minutes(route))}%"></span>
      <span
        class="detouring"
        style.width="{percent_of_hour(desk.plan.detour_minutes(route, period))}%"
      ></span>
      <span class="resting" style.width="{percent_of_hour(service.rest)}%"></span>
    </div>
    <figcaption class="hint">
      if period == :rush { <b>"Rush: "</b> }
      "{desk.plan.driving_minutes(route, period)} driving + {service.rest} rest = "
      <b>"{cycle} min"</b>
      if is_linked {
        ", {words.buses(alone)} alone"
      } else {
        ", {alone * headway - cycle} to spare"
      }
    </figcaption>
  </figure>
}

fn percent_of_hour(minutes: Int) -> F64 { F64(minutes) * 100.0 / 60.0 }
