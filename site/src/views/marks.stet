// The small signs that are used all over the page.
import ../rules/town { Route }
import ../rules/words

pub view RouteMark(route: Route) {
  <span class="route-mark route-{route.number}">"{route.number}"</span>
}

// What a choice would cost or save. A free one has no tag.
pub view Price(buses: Int) {
  if buses > 0 {
    <span class="price costs">"+{words.buses(buses)}"</span>
  } else if buses < 0 {
    <span class="price saves">"−{words.buses(-buses)}"</span>
  }
}

pub view BusMark(bus: Int) { <span class="bus-mark">{words.letter(bus)}</span> }
