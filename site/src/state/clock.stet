// The hour that the clock face and the hourly connections are showing. It's no part of the plan.
import ../rules/transfers { hourly_transfers, typical_hour }
import ./desk

var wanted_hour: Int = typical_hour

// A change of plan may leave the wanted hour outside the day.
pub live hour = @wanted_hour.clamp(desk.plan.first_hour, desk.plan.last_hour - 1)
pub live transfers = hourly_transfers(desk.roster, hour: @hour)

pub fn set_hour(wanted: Int) { @wanted_hour = wanted }
