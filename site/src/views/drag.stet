// Dragging a departure round the clock. A `Handle` hears the press, the `Surface` that it's drawn
// on hears the moves and the release, and the `Frame` round the whole page keeps the clock still.
import page
import ../drawing/dial
import ../drawing/geometry { Point }
import ../rules/settings { Setting }
import ../rules/town { Route }
import ../state/desk

// The route that's being turned, the pointer that has hold of it, where that took hold, and the box
// that the page had then.
data Grip { route: Route, pointer: Int, start: Point, frame: page.Rect }

var grip: Grip? = none

fn take_hold(route: Route, event: PointerEvent) {
  if @grip is none and event.button == 0 {
    frame = page.rect(".drag-frame") else panic("the page is always drawn")
    @grip = Grip { route, pointer: event.id, start: pointed_at(event), frame }
  }
}

// The page shows the turn at once, but nothing is saved until it's let go.
fn turn(event: PointerEvent) {
  held = @grip else return
  if held.pointer != event.id { return }
  minutes = dial.minutes_turned(held.start, pointed_at(event))
  desk.preview(Setting.leaves_at(held.route).step(desk.kept_plan, minutes))
}

fn let_go(event: PointerEvent) {
  if @grip?.pointer != event.id { return }
  @grip = none
  desk.keep_preview()
}

fn call_off() {
  @grip = none
  desk.preview(none)
}

// Where the pointer is, in pixels from the middle of the clock.
fn pointed_at(event: PointerEvent) -> Point {
  face = page.rect(".drag-surface") else panic("the clock is always drawn")
  Point {
    x: event.client_x - face.x - face.width / 2.0,
    y: event.client_y - face.y - face.height / 2.0,
  }
}

// A mark by which a route's departures are dragged.
//
// An element only follows the pointer beyond its edges if it has both `on.pointerdown` and
// `on.pointermove`. So without the empty one, a drag that left the clock would never be let go.
//
// Browsers ignore `touch-action` on a part of an SVG, so a mark stops a finger's scroll itself. The
// rest of the clock still scrolls the page.
pub view Handle(route: Route, children: view(), ...g) {
  <g on.pointerdown={take_hold(route, event)} on.pointermove={} on.touchstart.prevent={} ...>
    children()
  </g>
}

// The clock's drawing, to which a held mark's events bubble up.
pub view Surface(children: view(), ...svg) {
  <svg
    class="drag-surface"
    on.pointermove={turn(event)}
    on.pointerup={let_go(event)}
    on.pointercancel={call_off()}
    on.wheel={if @grip is not none { event.prevent_default() }}
    ...
  >
    children()
  </svg>
}

// The panels grow and shrink during a drag, and the clock would move if the page's foot came up
// into the window, or if a scroll bar came or went. So the page keeps its box while a mark is held.
pub view Frame(children: view(), ...div) {
  box = @grip?.frame else page.Rect { x: 0.0, y: 0.0, width: 0.0, height: 0.0 }

  <div
    class="drag-frame"
    class.held={@grip is not none}
    style.--held-height="{box.height}px"
    style.--held-width="{box.width}px"
    style.--held-left="{box.x}px"
    on.keydown.escape={call_off()}
    ...
  >
    children()
  </div>
}
