// Each bus's day as a strip of trips and rests.
import ../rules/plan { Rush }
import ../rules/pools
import ../rules/roster { Bus }
import ../rules/words
import ../state/desk
import ../state/playback
import ./marks { BusMark }

live last_rested =
  desk.roster.trips.map(trip => trip.rested(desk.plan)).max() else desk.plan.day_end()

live rushes: List<Rush> = if desk.plan.varies() { desk.plan.rushes() } else { [] }

// The day's last trip may be over before a rush is.
live end = max(@last_rested, @rushes.last()?.end else 0)

fn percent_for(minutes: F64) -> F64 { (minutes * 100.0 / F64(@end - playback.start)).round_to(3) }

fn percent_at(minute: Int) -> F64 { percent_for(F64(minute - playback.start)) }

pub view DayChart() {
  <section class="panel day-chart">
    <header>
      <h2>"Every bus, all day"</h2>
      <p class="hint">
        "Trips are in their route’s color, and rests are thin bars. A gap is a bus standing idle."
      </p>
    </header>
    <div class="scroller">
      <div class="strip">
        <div class="hours hint" aria-hidden="true">
          for hour in desk.plan.first_hour..=@end / 60 {
            <span style.left="{percent_at(hour * 60)}%">{words.time_of_day(hour * 60)}</span>
          }
        </div>
      </div>
      if not @rushes.is_empty() { <Rushes/> }
      for bus in 0..desk.roster.fleet() { <Strip bus={bus}/> }
    </div>
    <p class="reasons">{pools.reasons_for_fleet(desk.roster).join(" ")}</p>
  </section>
}

view Rushes() {
  <div class="strip">
    <div class="rushes">
      for i, rush in @rushes key i {
        <span
          class="rush"
          style.left="{percent_at(rush.start)}%"
          style.width="{percent_for(F64(rush.end - rush.start))}%"
          data-tip={words.span(rush.start, rush.end)}
        >
          "Rush"
        </span>
      }
    </div>
  </div>
}

view Strip(bus: Bus) {
  live day = desk.roster.day_of(bus)
  live driving = @day.sum(trip => trip.arrives - trip.leaves)

  <div class="strip bus-{bus}">
    <BusMark bus={bus}/>
    <div class="lane">
      for i, trip in @day key i {
        <span
          class="trip route-{trip.route.number}"
          style.left="{percent_at(trip.leaves)}%"
          style.width="{percent_for(F64(trip.arrives - trip.leaves))}%"
          data-tip="{words.time_of_day(trip.leaves)} to {words.time_of_day(trip.arrives)}"
        >
          "{trip.route.number}"
        </span>
        <span
          class="pause"
          style.left="{percent_at(trip.arrives)}%"
          style.width="{percent_for(F64(desk.plan.service(trip.route).rest))}%"
        ></span>
      }
      <span class="now" style.left="{percent_for(playback.now - F64(playback.start))}%"></span>
    </div>
    <span class="workload hint">
      "{@day.size.with_noun("trip", "trips")}, {@driving / 60} h {@driving % 60} min driving"
    </span>
  </div>
}
