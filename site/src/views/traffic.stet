// The buses on the route diagram, and the controls that run them through the day.
import icons { Icon }
import ../drawing/streets
import ../rules/roster { Bus }
import ../rules/words
import ../state/desk
import ../state/playback

pub view MovingBus(bus: Bus) {
  live day = desk.roster.day_of(bus)
  live trip = @day.first_where(it => it.leaves <= playback.minute < it.arrives)

  if @trip is some(trip) {
    point = streets.bus_point(trip.calls(desk.plan), playback.now - F64(trip.leaves))
    <g class="bus route-{trip.route.number}" transform="translate({point.pair()})">
      <Body bus={bus}/>
    </g>
  } else {
    bay = streets.bay(bus, desk.roster.fleet())
    <g class="bus parked" transform="translate({bay.point.pair()}) scale({bay.scale})">
      <Body bus={bus}/>
    </g>
  }
}

view Body(bus: Bus) {
  <rect x="-15" y="-11" width="30" height="21" rx="5"/>
  <circle cx="-8" cy="11" r="3.5"/>
  <circle cx="8" cy="11" r="3.5"/>
  <text>{words.letter(bus)}</text>
}

pub view PlaybackBar() {
  <div class="playback">
    <button class="primary" on.click={playback.play_or_pause()}>
      if playback.is_playing {
        <Icon name={icons.pause}/>"Pause"
      } else {
        <Icon name={icons.play}/>"Run the day"
      }
    </button>
    <input
      type="range"
      aria-label="Time of day"
      aria-valuetext={words.time_of_day(playback.minute)}
      min={playback.start}
      max={playback.end}
      value={playback.minute}
      on.input={playback.go_to(value)}
    />
    <b>{words.time_of_day(playback.minute)}</b>
  </div>
}
