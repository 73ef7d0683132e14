// Tries every way to link and time the routes, to find a plan that's better than the clerk's.
import ./pattern { Rhythm }
import ./plan { Change, Links, MinutePast, Plan, is_same_service, only_links_and_times }
import ./roster { Roster }
import ./transfers { hourly_transfers }

pub data Score { buses: Int, connections: Int }

pub fn score_of(plan: Plan) -> Score {
  roster = Roster(plan)
  Score { buses: roster.fleet(), connections: hourly_transfers(roster).count(it => it.connects()) }
}

type Aim = fewest_buses | most_connections

// A lower rank is better.
fn Aim.rank(self, score: Score) -> (Int, Int) {
  match self {
    :fewest_buses => (score.buses, -score.connections)
    :most_connections => (-score.connections, score.buses)
  }
}

pub data Suggestion { changes: List<Change>, score: Score }

// The best plan for each aim, unless the clerk's is as good.
pub fn suggestions(plan: Plan) -> List<Suggestion> {
  // A suggestion's figures are those that the clerk gets by taking it.
  claim every it in result { it.score == score_of(plan.after(it.changes)) }

  // Each one saves a bus or adds a connection, and never by cutting a rest, a detour or a
  // frequency.
  claim every it in result {
    it.score.buses < score_of(plan).buses or it.score.connections > score_of(plan).connections
  }

  claim every it in result { only_links_and_times(it.changes) }
  claim every it in result { is_same_service(plan, plan.after(it.changes)) }

  var found = List<Suggestion>()
  for aim in Aim.all {
    changes = search(plan, aim)
    score = score_of(plan.after(changes))
    if aim.rank(score) < aim.rank(score_of(plan)) and found.all(it => it.score != score) {
      found.push(Suggestion { changes, score })
    }
  }

  found
}

// Of the plans that rank best, this picks one that takes the fewest and smallest changes. Only the
// gaps between the routes matter, so it's enough to turn two of them against the first.
fn search(plan: Plan, aim: Aim) -> List<Change> {
  claim only_links_and_times(result)

  rhythms = pattern.rhythms_of(plan)
  var best = List<Change>(), best_rank: ((Int, Int), Int, Int) = (aim.rank(score_of(plan)), 0, 0)
  for second in turns(rhythms[1]) {
    for third in turns(rhythms[2]) {
      shifts = gentlest([0, second, third])
      moved =
        List.filled_by(3, i => Rhythm { ..rhythms[i], leaves_at: rhythms[i].leaves_at + shifts[i] })
      connections = pattern.connections(moved, plan)
      for links in Links.all {
        score = Score { buses: pattern.buses(moved, links), connections }
        change_count: Int = shifts.count(it => it != 0) + if links == plan.links { 0 } else { 1 }
        rank = (aim.rank(score), change_count, shifts.sum(it => it.abs()))
        if rank < best_rank { (best, best_rank) = (changes_to(plan, links, moved), rank) }
      }
    }
  }

  best
}

// Each number of minutes, earlier or later, that gives a route different departures.
fn turns(rhythm: Rhythm) -> List<Int> {
  List.filled_by(rhythm.headway, i => i - rhythm.headway / 2)
}

// The same gaps between the routes, for the least movement, which leaves the middle one still.
fn gentlest(shifts: [Int]) -> List<Int> {
  middle = shifts.sorted()[1]
  shifts.map(shift => shift - middle)
}

fn changes_to(plan: Plan, links: Links, rhythms: [Rhythm]) -> List<Change> {
  var changes = List<Change>()
  if links != plan.links { changes.push(:links(links)) }
  for rhythm in rhythms {
    minute = MinutePast(rhythm.leaves_at.floor_mod(rhythm.headway))
    if minute != plan.service(rhythm.route).first_minute() {
      changes.push(:leaves_at(rhythm.route, minute))
    }
  }

  changes
}
