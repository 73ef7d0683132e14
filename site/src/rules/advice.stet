// Tries every way to link and time the routes, to find a plan that's better than the clerk's.
import ./day_counts { DayCounts }
import ./hour_counts { Rhythm }
import ./plan { Change, Links, MinutePast, Plan, is_same_service, only_links_and_times }
import ./roster { Roster }
import ./town { Route }
import ./transfers { Transfer, daily_transfers, hourly_transfers }

pub data Score { buses: Int, connections: Int }

// The changes of bus that the scheduler goes by.
pub fn counted_transfers(roster: Roster) -> List<Transfer> {
  if roster.plan.varies() { daily_transfers(roster) } else { hourly_transfers(roster) }
}

// The fleet, and how many of those changes connect. The council's `noon_score` always goes by noon.
pub fn score_of(plan: Plan) -> Score {
  roster = Roster(plan)
  Score { buses: roster.fleet(), connections: counted_transfers(roster).count(it => it.connects()) }
}

type Aim = fewest_buses | most_connections

// A lower rank is better.
fn Aim.rank(self, score: Score) -> (Int, Int) {
  match self {
    :fewest_buses => (score.buses, -score.connections)
    :most_connections => (-score.connections, score.buses)
  }
}

pub data Suggestion { changes: List<Change>, score: Score }

// The best plan for each aim, unless the clerk's is as good.
pub fn suggestions(plan: Plan) -> List<Suggestion> {
  // A suggestion's figures are those that the clerk gets by taking it.
  claim every it in result { it.score == score_of(plan.after(it.changes)) }

  // Each one saves a bus or adds a connection, and never by cutting a rest, a detour or a
  // frequency.
  claim every it in result {
    it.score.buses < score_of(plan).buses or it.score.connections > score_of(plan).connections
  }

  claim every it in result { only_links_and_times(it.changes) }
  claim every it in result { is_same_service(plan, plan.after(it.changes)) }

  var found = List<Suggestion>()
  for aim in Aim.all {
    changes = if plan.varies() { search_day(plan, aim) } else { search_hour(plan, aim) }
    score = score_of(plan.after(changes))
    if aim.rank(score) < aim.rank(score_of(plan)) and found.all(it => it.score != score) {
      found.push(Suggestion { changes, score })
    }
  }

  found
}

// Of the plans that rank best, this picks one that takes the fewest and smallest changes. Only the
// gaps between the routes matter, so it's enough to turn two of them against the first.
fn search_hour(plan: Plan, aim: Aim) -> List<Change> {
  claim only_links_and_times(result)

  rhythms = hour_counts.rhythms_of(plan)
  var best = List<Change>(), best_rank: ((Int, Int), Int, Int) = (aim.rank(score_of(plan)), 0, 0)
  for second in turns(rhythms[1]) {
    for third in turns(rhythms[2]) {
      shifts = gentlest([0, second, third])
      moved =
        List.filled_by(3, i => Rhythm { ..rhythms[i], leaves_at: rhythms[i].leaves_at + shifts[i] })
      connections = hour_counts.connections(moved, plan)
      for links in Links.all {
        score = Score { buses: hour_counts.buses(moved, links), connections }
        change_count: Int = shifts.count(it => it != 0) + if links == plan.links { 0 } else { 1 }
        rank = (aim.rank(score), change_count, shifts.sum(it => it.abs()))
        if rank < best_rank {
          (best, best_rank) = (changes_to(plan, links, moved.map(it => it.leaves_at)), rank)
        }
      }
    }
  }

  best
}

// The rushes stay where they are, so here it isn't just the gaps that matter, and each route is
// tried at every minute. The fewest and smallest changes still settle a tie.
fn search_day(plan: Plan, aim: Aim) -> List<Change> {
  claim only_links_and_times(result)

  counts = DayCounts(plan)
  var best = List<Change>(), best_rank: ((Int, Int), Int, Int) = (aim.rank(score_of(plan)), 0, 0)
  (ones, twos, threes) =
    (distances(plan, :riverside), distances(plan, :hillside), distances(plan, :station))
  for one, first in ones {
    for two, second in twos {
      for three, third in threes {
        connections = counts.connections(one, two, three)
        moves = min(first, 1) + min(second, 1) + min(third, 1)
        distance = first + second + third

        // Most timings can't win even with one bus, or with all three routes linked, which is the
        // fewest that any links need.
        if (aim.rank(Score { buses: 1, connections }), moves, distance) >= best_rank { continue }
        fewest = counts.buses(one, two, three, :all_three)
        if (aim.rank(Score { buses: fewest, connections }), moves, distance) >= best_rank {
          continue
        }

        for links in Links.all {
          score = Score { buses: counts.buses(one, two, three, links), connections }
          rank = (aim.rank(score), moves + if links == plan.links { 0 } else { 1 }, distance)
          if rank < best_rank {
            (best, best_rank) = (changes_to(plan, links, [one, two, three]), rank)
          }
        }
      }
    }
  }

  best
}

// How far a route would move, the shorter way round, to leave at each of its first minutes.
fn distances(plan: Plan, route: Route) -> List<Int> {
  service = plan.service(route)
  List.filled_by(service.headway, minute => {
    later = (minute - service.leaves_at).floor_mod(service.headway)
    min(later, service.headway - later)
  })
}

// Each number of minutes, earlier or later, that gives a route different departures.
fn turns(rhythm: Rhythm) -> List<Int> {
  List.filled_by(rhythm.headway, i => i - rhythm.headway / 2)
}

// The same gaps between the routes, for the least movement, which leaves the middle one still.
fn gentlest(shifts: [Int]) -> List<Int> {
  middle = shifts.sorted()[1]
  shifts.map(shift => shift - middle)
}

fn changes_to(plan: Plan, links: Links, minutes: [Int]) -> List<Change> {
  var changes = List<Change>()
  if links != plan.links { changes.push(:links(links)) }
  for route in Route.all {
    service = plan.service(route)
    minute = MinutePast(minutes[Int(route)].floor_mod(service.headway))
    if minute != service.first_minute() { changes.push(:leaves_at(route, minute)) }
  }

  changes
}
