// What the rules' tests share.
import ./plan { Change, Plan }
import ./town { Route }

// The plan without whatever makes it vary.
pub fn steady(plan: Plan) -> Plan {
  Plan { ..plan, only_in: Map() }.after(Route.all.map(route => Change.rush_headway(route, none)))
}
