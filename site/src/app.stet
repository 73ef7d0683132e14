import site
import widgets/toasts
import widgets/tooltips
import ./rules/town { Route }
import ./state/notices
import ./views/clock_face { ClockFace }
import ./views/day_chart { DayChart }
import ./views/drag
import ./views/paperwork { BusDays, Timetables }
import ./views/requests { Requests }
import ./views/route_card { RouteCard }
import ./views/rush_card { RushCard }
import ./views/scheduler { Scheduler }
import ./views/scoreboard { Scoreboard }
import ./views/toolbar { Toolbar }
import ./views/town_card { TownCard }
import ./views/town_map { TownMap }

// The same files work in any folder, so no address of ours may begin with "/".
const config = site.Config { base: "./" }

// Every message goes by way of the one function that sees to it that none piles up.
claim never uses toasts.show except [notices.show]
claim never uses toasts.show_with_button

view Page() {
  <drag.Frame class="page">
    <header class="masthead">
      <img src="icon.svg" alt=""/>
      <hgroup>
        <h1>"Three Routes One Square"</h1>
        <p class="hint">
          "You’re the town clerk. Get the buses to meet at the square, without buying more than you need."
        </p>
      </hgroup>
      <Toolbar/>
    </header>
    <Scoreboard/>
    <main>
      <div class="stage">
        <TownMap/>
        <ClockFace/>
        <div class="advisers"><Requests/><Scheduler/></div>
      </div>
      <div class="settings">
        for route in Route.all { <RouteCard route={route}/> }
        <TownCard/>
        <RushCard/>
      </div>
      <div class="day"><DayChart/></div>
      <div class="paperwork"><Timetables/><BusDays/></div>
    </main>
    <toasts.ToastList/>
    <tooltips.Tooltips/>
  </drag.Frame>
}
