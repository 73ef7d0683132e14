// The council's requests, which are puzzles for the clerk.
import json { Json }
import ./advice { Score }
import ./plan { Plan }
import ./roster { Roster }
import ./town { Detour, Place }
import ./transfers { hourly_transfers }
import ./words

pub table Request | title: Str                    | headway: Int | buses: Int | connections: Int {
  school          | "The school run"              | 30           | 3          | 12
  clinic          | "Three minutes to the clinic" | 30           | 3          | 12
  everywhere      | "Not a minute to spare"       | 30           | 3          | 12
  lean            | "A lean year"                 | 60           | 2          | 4
  frequent        | "Every twenty minutes"        | 20           | 5          | 15
}

pub Request is Json

fn Request.places(self) -> List<Place> {
  match self {
    :school => [:school]
    :clinic => [:clinic]
    :everywhere | :lean => Place.all
    :frequent => []
  }
}

// The council counts the whole fleet, but only noon's connections.
pub fn noon_score(plan: Plan) -> Score {
  roster = Roster(plan)
  Score { buses: roster.fleet(), connections: hourly_transfers(roster).count(it => it.connects()) }
}

pub data Condition { text: Text, is_met: Bool }

pub fn Request.conditions(self, plan: Plan, score: Score) -> List<Condition> {
  places = @places()
  calling: Text = if places.is_empty() {
    ""
  } else {
    ", with a bus to the {words.listed(places.map(it => "{it.name}"))}"
  }

  [
    Condition {
      text: "All routes every {@headway} min{calling}",
      is_met: plan.services.all(it => it.headway <= @headway)
        and places.all(it => serves_all_day(plan, it)),
    },
    Condition { text: "No more than {@buses} buses", is_met: score.buses <= @buses },
    Condition {
      text: "{@connections} connections an hour",
      is_met: score.connections >= @connections,
    },
    Condition { text: "Rest 4 min, 3 to change, wait 10 at most", is_met: is_fair(plan) },
  ]
}

fn serves_all_day(plan: Plan, place: Place) -> Bool {
  Detour.all.any(detour => detour.place == place and plan.runs_all_day(detour))
}

// No request can be met at the expense of the drivers or the riders.
fn is_fair(plan: Plan) -> Bool {
  plan.services.all(it => it.rest >= 4) and plan.changing_time >= 3 and plan.longest_wait <= 10
}

pub fn Request.is_met(self, plan: Plan, score: Score) -> Bool {
  @conditions(plan, score).all(condition => condition.is_met)
}
