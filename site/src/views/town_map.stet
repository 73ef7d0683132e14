// The route diagram.
import icons { Icon }
import ../drawing/geometry { rounded_path }
import ../drawing/streets
import ../rules/places
import ../rules/town { Detour, Place, Route }
import ../rules/trips { calls_of }
import ../state/desk
import ./traffic { MovingBus, PlaybackBar }

pub view TownMap() {
  <section class="panel town-map">
    <header>
      <h2>"The town"</h2>
      <p class="hint">"Click a dotted road to send a route that way."</p>
    </header>
    <svg
      class="map"
      viewBox="0 0 640 520"
      role="img"
      aria-label="The three routes and their detours"
    >
      <Scenery/>
      for route in Route.all { <RouteLine route={route}/> }
      for detour in Detour.all { <DetourRoad detour={detour}/> }
      for route in Route.all { <Stops route={route}/> }
      for place in Place.all { <PlaceSign place={place}/> }
      <g class="square" transform="translate({streets.square.pair()})">
        <rect x="-58" y="-36" width="116" height="72" rx="14"/>
        <text y="-21">"The Square"</text>
      </g>
      for bus in 0..desk.roster.fleet() { <MovingBus bus={bus}/> }
    </svg>
    <PlaybackBar/>
  </section>
}

// The line keeps to the direct road past a part-day detour, which is drawn beside it in dashes.
view RouteLine(route: Route) {
  all_day = route.detours().filter(detour => desk.plan.runs_all_day(detour))
  halts = calls_of(route, all_day).map(call => call.halt)

  <path class="line route-{route.number}" d={rounded_path(streets.way_through(halts))}/>
}

view Stops(route: Route) {
  for stop in route.stops() {
    label = streets.label_offset(stop)
    <g class="stop route-{route.number}" transform="translate({streets.stop_point(stop).pair()})">
      <circle r="5.5"/>
      <text x={label.x} y={label.y}>{stop.title}</text>
    </g>
  }
}

// This is a shortcut for the pointer. The keyboard has the same switch on the route's card.
view DetourRoad(detour: Detour) {
  live is_on = desk.plan.detours.has(detour)
  live period = desk.plan.only_in.get(detour)

  path = rounded_path(streets.detour_way(detour))

  <g
    class="detour route-{detour.route.number} to-{detour.place.name}"
    class.on={@is_on}
    class.part-day={@period is not none}
    role="presentation"
    on.click={desk.apply([:detour(detour, not @is_on)])}
  >
    <path class="reach" d={path}/>
    <path class="dots" d={path}/>
    <g transform="translate({streets.detour_point(detour).pair()})">
      <circle r="13"/>
      <text>"+{detour.minutes}"</text>
    </g>
    if @period is some(period) {
      (first, second) = if period == :rush { ("Rush", "only") } else { ("Outside", "the rush") }
      <g class="when" transform="translate({streets.detour_label_point(detour).pair()})">
        <text y="-7">{first}</text>
        <text y="7">{second}</text>
      </g>
    }
  </g>
}

view PlaceSign(place: Place) {
  icon = match place {
    :clinic => icons.stethoscope
    :school => icons.graduation_cap
    :supermarket => icons.shopping_cart
  }

  <g
    class="place"
    class.served={places.is_served(desk.roster, place)}
    transform="translate({streets.place_point(place).pair()})"
  >
    <rect x="-18" y="-18" width="36" height="36" rx="9"/>
    <g class="glyph" transform="translate(-11 -11)"><Icon name={icon}/></g>
    <text y="34">{place.title}</text>
  </g>
}

const trees = [
  (478, 112), (502, 100), (500, 132), (528, 122), (512, 212), (536, 204), (560, 212), (150, 92),
  (172, 108), (580, 330), (604, 348), (578, 372), (590, 48), (60, 420), (82, 440),
]

const houses = [
  (292, 186), (320, 178), (348, 186), (298, 352), (320, 340), (342, 352), (308, 400), (332, 400),
  (470, 206), (82, 196),
]

view Scenery() {
  <g aria-hidden="true">
    <path class="meadow" d="M640 0H470q-30 60-15 120t40 100 60 90 10 100 75 50z"/>
    <path class="river" d="M-10 60C70 50 130 110 135 170s60 70 20 125S20 330-10 390"/>
    <path class="rails" d="M0 500H640"/>
    <path class="sleepers" d="M0 500H640"/>
    <rect class="house" x="290" y="488" width="60" height="8" rx="2"/>
    for i, (x, y) in trees key i {
      <path class="tree" transform="translate({x} {y})" d="M0-11 8 5H1.5v5h-3V5H-8z"/>
    }
    for i, (x, y) in houses key i {
      <path class="house" transform="translate({x} {y})" d="M-8 8V-2l8-7 8 7V8z"/>
    }
  </g>
}
