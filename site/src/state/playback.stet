// The time of day that the map, the clock's hand and the chart of the buses' days are showing.
import ./desk

const minutes_a_second = 3.0

var position = 7.0 * 60.0 + 12.0
pub var is_playing = false

pub live start = desk.plan.day_start()
pub live end = desk.roster.trips.map(trip => trip.arrives).max() else @start

// A change of plan may leave the position outside the day.
pub live now = @position.clamp(F64(@start), F64(@end))
pub live minute = @now.floor().to_int_clamped(@start, @end)

pub fn go_to(wanted: Int) { @position = F64(wanted) }

pub fn play_or_pause() {
  if not @is_playing and @minute == @end { go_to(@start) }
  @is_playing = not @is_playing
}

task play {
  run while @is_playing

  var last_frame = await Window.next_frame()
  while @minute < @end {
    frame = await Window.next_frame()

    // A hidden tab gets no frames, and shouldn't leap ahead when it's shown again.
    @position = @now + min(frame - last_frame, 250.0) / 1000.0 * minutes_a_second
    last_frame = frame
  }

  @is_playing = false
}
