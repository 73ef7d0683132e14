import site
import widgets/toasts
import widgets/tooltips
import ./rules/town { Route }
import ./state/notices
import ./views/clock_face { ClockFace }
import ./views/day_chart { DayChart }
import ./views/paperwork { BusDays, Timetables }
import ./views/requests { Requests }
import ./views/route_card { RouteCard }
import ./views/rush_card { RushCard }
import ./views/scheduler { Scheduler }
import ./views/scoreboard { Scoreboard }
import ./views/toolbar { Toolbar }
import ./views/town_card { TownCard }
import ./views/town_map { TownMap }

// The same files work in any folder, so no address of ours may begin with "/".
const config = site.Config { base: "./" }

// Every message goes by way of the one function that sees to it that none piles up.
claim never uses toasts.show except [notices.show]
claim never uses toasts.show_with_button

view Page() {
  // The panels grow and shrink during a drag, and the clock has to stay still. It would move if the
  // page's foot came up into the window, or if a scroll bar came or went.
  live frame = clock_face.held_frame

  <div
    class="page"
    class.held={@frame is not none}
    style.min-height={if @frame is some(box) { "{box.height}px" } else { "" }}
    style.width={if @frame is some(box) { "{box.width}px" } else { "" }}
    style.margin-left={if @frame is some(box) { "{box.x}px" } else { "" }}
    on.keydown.escape={clock_face.cancel_turn()}
  >
    <header class="masthead">
      <img src="icon.svg" alt=""/>
      <hgroup>
        <h1>"Three Routes One Square"</h1>
        <p class="hint">
          "You’re the town clerk. Get the buses to meet at the square, without buying more than you need."
        </p>
      </hgroup>
      <Toolbar/>
    </header>
    <Scoreboard/>
    <main>
      <div class="stage">
        <TownMap/>
        <ClockFace/>
        <div class="advisers"><Requests/><Scheduler/></div>
      </div>
      <div class="settings">
        for route in Route.all { <RouteCard route={route}/> }
        <TownCard/>
        <RushCard/>
      </div>
      <div class="day"><DayChart/></div>
      <div class="paperwork"><Timetables/><BusDays/></div>
    </main>
    <toasts.ToastList/>
    <tooltips.Tooltips/>
  </div>
}
