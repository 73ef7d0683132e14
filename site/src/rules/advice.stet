// Tries every way to link and time the routes, to find a plan that's better than the clerk's.
import ./day_counts { DayCounts }
import ./hour_counts { Rhythm }
import ./plan { Change, Links, MinutePast, Plan, is_same_service, only_links_and_times }
import ./roster { Roster }
import ./town { Route }
import ./transfers { Transfer, daily_transfers, hourly_transfers }

pub data Score { buses: Int, connections: Int }

// The changes of bus that the scheduler goes by.
pub fn counted_transfers(roster: Roster) -> List<Transfer> {
  if roster.plan.varies() { daily_transfers(roster) } else { hourly_transfers(roster) }
}

// The fleet, and how many of those changes connect. The council's `noon_score` always goes by noon.
pub fn score_of(plan: Plan) -> Score {
  roster = Roster(plan)
  Score { buses: roster.fleet(), connections: counted_transfers(roster).count(it => it.connects()) }
}

type Aim = fewest_buses | most_connections

// A lower rank is better.
fn Aim.rank(self, score: Score) -> (Int, Int) {
  match self {
    :fewest_buses => (score.buses, -score.connections)
    :most_connections => (-score.connections, score.buses)
  }
}

pub data Suggestion { changes: List<Change>, score: Score }

// The best plan for each aim, unless the clerk's is as good.
pub fn suggestions(plan: Plan) -> List<Suggestion> {
  // A suggestion's figures are those that the clerk gets by taking it.
  claim every it in result { it.score == score_of(plan.after(it.changes)) }

  // Each one saves a bus or adds a connection, and never by cutting a rest, a detour or a
  // frequency.
  claim every it in result {
    it.score.buses < score_of(plan).buses or it.score.connections > score_of(plan).connections
  }

  claim every it in result { only_links_and_times(it.changes) }
  claim every it in result { is_same_service(plan, plan.after(it.changes)) }

  day: DayCounts? = if plan.varies() { DayCounts(plan) } else { none }
  var found = List<Suggestion>()
  for aim in Aim.all {
    changes = if day is some(counts) {
      search_day(plan, aim, counts)
    } else {
      search_hour(plan, aim)
    }

    score = score_of(plan.after(changes))
    if aim.rank(score) < aim.rank(score_of(plan)) and found.all(it => it.score != score) {
      found.push(Suggestion { changes, score })
    }
  }

  found
}

// A route would first leave at `minute`, which is `distance` minutes from where it leaves now.
data Move { minute: Int, distance: Int }

// What settles which of two plans is offered, in this order. A lower rank is better.
data Rank { for_aim: (Int, Int), change_count: Int, minutes_moved: Int }
Rank is Ordered

// The best plan that a search has come to so far, and the changes that lead to it. At first it's
// the clerk's own, and of two that rank alike, the earlier one stays.
type Best { plan: Plan, aim: Aim, rank: Rank, changes: List<Change> }
  claim only_links_and_times(@changes)

fn Best.new(plan: Plan, aim: Aim) -> Best {
  rank = Rank { for_aim: aim.rank(score_of(plan)), change_count: 0, minutes_moved: 0 }
  Best { plan, aim, rank, changes: [] }
}

fn Best.rank_of(self, score: Score, links: Links, moves: [Move]) -> Rank {
  var change_count = if links == @plan.links { 0 } else { 1 }, minutes_moved = 0
  for move in moves {
    if move.distance > 0 { change_count += 1 }
    minutes_moved += move.distance
  }

  Rank { for_aim: @aim.rank(score), change_count, minutes_moved }
}

// Whether these moves would win with this score, if they needed no change of links.
fn Best.could_lose_to(self, score: Score, moves: [Move]) -> Bool {
  @rank_of(score, @plan.links, moves) < @rank
}

fn Best.consider(edit self, score: Score, links: Links, moves: [Move]) {
  rank = @rank_of(score, links, moves)
  if rank < @rank { (@rank, @changes) = (rank, changes_to(@plan, links, moves)) }
}

// Only the gaps between the routes matter, so it's enough to turn two of them against the first.
// That finds the best score. But it tries just one of the ways to each set of gaps, so another plan
// with that score may take fewer changes or fewer minutes than the one that's offered.
fn search_hour(plan: Plan, aim: Aim) -> List<Change> {
  claim only_links_and_times(result)

  rhythms = hour_counts.rhythms_of(plan)
  var best = Best(plan, aim)
  for second in turns(rhythms[1]) {
    for third in turns(rhythms[2]) {
      shifts = gentlest([0, second, third])
      moves = List.filled_by(3, i => {
        Move { minute: rhythms[i].leaves_at + shifts[i], distance: shifts[i].abs() }
      })

      moved = List.filled_by(3, i => Rhythm { ..rhythms[i], leaves_at: moves[i].minute })
      connections = hour_counts.connections(moved, plan)
      for links in Links.all {
        best.consider(Score { buses: hour_counts.buses(moved, links), connections }, links, moves)
      }
    }
  }

  best.changes
}

// Each number of minutes, earlier or later, that gives a route different departures.
fn turns(rhythm: Rhythm) -> List<Int> {
  List.filled_by(rhythm.headway, i => i - rhythm.headway / 2)
}

// The same gaps between the routes, for the least movement, which leaves the middle one still.
fn gentlest(shifts: [Int]) -> List<Int> {
  middle = shifts.sorted()[1]
  shifts.map(shift => shift - middle)
}

// The rushes stay where they are, so here it isn't just the gaps that matter, and each route is
// tried at every minute. So a tie goes to the fewest changes of all, and then the fewest minutes.
fn search_day(plan: Plan, aim: Aim, counts: DayCounts) -> List<Change> {
  claim only_links_and_times(result)

  moves_by_route = Route.all.map(route => every_move(plan, route))
  var best = Best(plan, aim)
  for one in moves_by_route[0] {
    for two in moves_by_route[1] {
      for three in moves_by_route[2] {
        moves = [one, two, three]
        connections = counts.connections(one.minute, two.minute, three.minute)

        // Most moves can't win even with one bus, or with all three routes linked, which is the
        // fewest that any links need.
        if not best.could_lose_to(Score { buses: 1, connections }, moves) { continue }
        fewest = counts.buses(one.minute, two.minute, three.minute, :all_three)
        if not best.could_lose_to(Score { buses: fewest, connections }, moves) { continue }

        for links in Links.all {
          buses = counts.buses(one.minute, two.minute, three.minute, links)
          best.consider(Score { buses, connections }, links, moves)
        }
      }
    }
  }

  best.changes
}

// A move to each minute at which the route could first leave, by the shorter way round.
fn every_move(plan: Plan, route: Route) -> List<Move> {
  service = plan.service(route)
  List.filled_by(service.headway, minute => {
    later = (minute - service.leaves_at).floor_mod(service.headway)
    Move { minute, distance: min(later, service.headway - later) }
  })
}

fn changes_to(plan: Plan, links: Links, moves: [Move]) -> List<Change> {
  var changes = List<Change>()
  if links != plan.links { changes.push(:links(links)) }
  for route in Route.all {
    service = plan.service(route)
    minute = MinutePast(moves[Int(route)].minute.floor_mod(service.headway))
    if minute != service.first_minute() { changes.push(:leaves_at(route, minute)) }
  }

  changes
}
