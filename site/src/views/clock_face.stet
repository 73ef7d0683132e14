// An hour at the square, with a ring for each route and a thread for each connection.
import icons { Icon }
import ../drawing/dial
import ../rules/pairings { Pairing }
import ../rules/pools
import ../rules/town { Route }
import ../rules/trips { Trip }
import ../rules/words
import ../state/clock
import ../state/desk
import ../state/playback
import ./drag
import ./marks { RouteMark }

// The pairing whose threads stand out, because the pointer is on it.
var spotlight: Pairing? = none

pub view ClockFace() {
  <section class="panel clock-face">
    <header>
      <h2>"An hour at the square"</h2>
      <HourPicker/>
      <p class="hint">"Drag a departure to move it."</p>
    </header>
    <drag.Surface
      class="dial"
      viewBox="-240 -240 480 480"
      role="img"
      aria-label="Arrivals, departures and connections round the clock"
    >
      <Rim/>
      for route in Route.all { <Ring route={route}/> }
      <Hand/>
      <Threads/>
      for route in Route.all { <Markers route={route}/> }
    </drag.Surface>
    <ul class="key hint">
      <li class="arrives">"arrives"</li>
      <li class="rests">"rests"</li>
      <li class="rests late">"still resting as it’s due out"</li>
      <li class="leaves">"leaves"</li>
      <li class="connects">"connection"</li>
    </ul>
    <ul class="pairings" aria-label="Connections">
      for i, pairing in pairings.all() key i { <PairingChip pairing={pairing}/> }
    </ul>
  </section>
}

view HourPicker() {
  <select
    class="hour"
    aria-label="Hour on the clock"
    value={clock.hour}
    on.change={clock.set_hour(value)}
  >
    for hour in desk.plan.first_hour..desk.plan.last_hour {
      is_rush = desk.plan.varies() and desk.plan.period_at(hour * 60) == :rush
      <option value="{hour}">
        "{words.span(hour * 60, hour * 60 + 60)}{if is_rush { ", rush" } else { "" }}"
      </option>
    }
  </select>
}

view Rim() {
  <circle class="rim" r="237"/>
  for minute in 0..60 {
    is_fifth = minute % 5 == 0
    <line
      class="tick"
      class.fifth={is_fifth}
      y1="-206"
      y2={if is_fifth { -196 } else { -201 }}
      transform="rotate({minute * 6})"
    />
    if is_fifth {
      <text class="numeral" transform="translate({dial.point(F64(minute), 221.0).pair()})">
        {minute.zero_pad(2)}
      </text>
    }
  }
}

view Hand() {
  <path
    class="hand"
    d="M-4 0 0-196 4 0z"
    transform="rotate({(playback.now.floor_mod(60.0) * 6.0).to_fixed(1)})"
  />
  <circle class="hub" r="42"/>
  <text class="time">{words.past_the_hour(playback.minute)}</text>
}

fn arrivals_on(route: Route) -> List<Trip> {
  desk.roster.trips.filter(it => it.route == route and it.arrives / 60 == clock.hour)
}

view Ring(route: Route) {
  <g class="ring route-{route.number}">
    <circle class="track" r={dial.ring_radius(route)}/>
    for i, trip in arrivals_on(route) key i {
      <path
        class="rest"
        class.late={pools.rests_too_late(desk.roster, trip)}
        d={dial.sweep(route, trip.arrives, route, trip.rested(desk.plan))}
      />
    }
  </g>
}

view Threads() {
  for i, transfer in clock.transfers key i {
    :connects(leaving) = transfer.outcome else continue
    arriving = transfer.arriving
    <path
      class="thread from-{arriving.route.number} to-{leaving.route.number}"
      class.dimmed={@spotlight is some(pairing) and not pairing.covers(transfer)}
      d={dial.sweep(arriving.route, arriving.arrives, leaving.route, leaving.leaves)}
    />
  }
}

view Markers(route: Route) {
  live departures =
    desk.roster.trips.filter(it => it.route == route and it.leaves / 60 == clock.hour)

  <g class="route-{route.number}">
    for i, trip in arrivals_on(route) key i {
      <g class="arrival" transform="translate({dial.on_ring(route, trip.arrives).pair()})">
        <title>"Route {route.number} arrives at {words.past_the_hour(trip.arrives)}"</title>
        <circle r="7.5"/>
      </g>
    }
    for i, trip in @departures key i {
      <drag.Handle
        route={route}
        class="departure"
        transform="translate({dial.on_ring(route, trip.leaves).pair()})"
      >
        <circle r="15"/>
        <text>{(trip.leaves % 60).zero_pad(2)}</text>
      </drag.Handle>
    }
  </g>
}

view PairingChip(pairing: Pairing) {
  verdict = pairing.verdict(desk.plan, clock.transfers)

  <li
    class={verdict.standing.name}
    on.pointerenter={@spotlight = pairing}
    on.pointerleave={@spotlight = none}
  >
    <RouteMark route={pairing.from}/>"→"<RouteMark route={pairing.to}/>
    <b>{verdict.text}</b>
    if verdict.standing == :met { <Icon name={icons.check}/> }
  </li>
}
