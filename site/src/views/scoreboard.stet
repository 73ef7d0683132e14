// The totals, and what the latest change did to them. It stays in sight as the page scrolls.
import ../rules/news
import ../rules/places
import ../rules/plan { Plan }
import ../rules/roster { Roster }
import ../rules/town { Place }
import ../rules/transfers { Transfer, daily_transfers }
import ../rules/words
import ../state/clock
import ../state/desk

pub view Scoreboard() {
  live fleet = desk.roster.fleet()
  live fleet_before = Roster(desk.previous else desk.plan).fleet()

  <section
    class="scoreboard"
    class.dearer={@fleet > @fleet_before}
    class.cheaper={@fleet < @fleet_before}
    aria-label="Totals"
  >
    <p class="fleet">
      <b>"{@fleet}"</b> if @fleet == 1 { " bus" } else { " buses" }
    </p>
    <div class="depot" class.crowded={max(@fleet, @fleet_before) > 5} aria-hidden="true">
      for bus in 0..max(@fleet, @fleet_before) {
        <BusPicture is_new={bus >= @fleet_before} is_saved={bus >= @fleet}/>
      }
    </div>
    <div class="news" role="status">
      if desk.previous is some(before) {
        <strong>{news.headline(before, desk.plan)}</strong>
        <span>{news.describe(news.changes_between(before, desk.plan))}</span>
      } else if desk.plan == (Plan {}) {
        <strong>"Every bus meets every other. For now."</strong>
        <span>"The clinic is only 3 minutes out of route 1’s way. Try switching it on."</span>
      } else {
        <strong>"This plan needs {words.buses(@fleet)}."</strong>
      }
    </div>
    <dl>
      <Connections label="hourly connections" transfers={clock.transfers}/>
      if desk.plan.varies() {
        <Connections label="connections a day" transfers={daily_transfers(desk.roster)}/>
      }
      <div>
        <dt>"places served"</dt>
        <dd>
          "{Place.all.count(place => places.is_served(desk.roster, place))} of {Place.all.size}"
        </dd>
      </div>
      <div><dt>"trips a day"</dt><dd>"{desk.roster.trips.size}"</dd></div>
    </dl>
  </section>
}

view Connections(label: Str, transfers: [Transfer]) {
  made = transfers.count(transfer => transfer.connects())

  <div class="connections" class.short={made < transfers.size}>
    <dt>{label}</dt>
    <dd>"{made} of {transfers.size}"</dd>
  </div>
}

view BusPicture(is_new: Bool, is_saved: Bool) {
  <svg class="coach" class.new={is_new} class.saved={is_saved} viewBox="0 0 56 30">
    <path d="M4 2h43q4 0 5 4l3 10v7q0 2-2 2H3q-2 0-2-2V5q0-3 3-3z"/>
    <path class="glass" d="M5 6h8v8H5zm11 0h8v8h-8zm11 0h8v8h-8zm11 0h5v13h-5zm8 0h3l3 10h-6z"/>
    <circle cx="12" cy="25" r="4"/>
    <circle cx="45" cy="25" r="4"/>
  </svg>
}
