// The sliders, and all that follows from them. Nothing here remembers how a slider got to where it
// is, so sliding back always shows what was there before.
import ./mandala { Board }
import ./pictures { Timetable, take_all, timetable }
import ./river { Rain, Week, last_week, weeks_in_a_year }
import ./sweep { Minutes }

pub const weeks_in_a_season = 13
pub const brief_sweep = 3
const weeks_in_a_second = 104.0
const time_for_a_stroke = 110ms

// The page opens in midstream, after a brief sweep, so that there's something at every stop.
pub var minutes: Minutes = brief_sweep
pub var rain: Rain = 4
pub var week: Week = 24 * weeks_in_a_year

pub live original: Board = mandala.lay()
live strokes = sweep.plan(@original)
pub live sand: Board = sweep.swept(@original, @strokes[..@minutes])
pub live journeys: Timetable = timetable(@rain)
pub live gallery = take_all(@sand, @journeys, @week)

// A hand on a slider takes over from the page, if that was moving it.
pub fn sweep_for(length: Minutes) {
  sweep_on.stop()
  @minutes = length
}

pub fn set_rain(strength: Rain) { @rain = strength }

pub fn go_to(time: Week) {
  play.stop()
  @week = time
}

// Lets the years pass, from the pouring again if they're over.
pub action play() {
  skip if running

  if @week == last_week { @week = 0 }
  var exact_week = F64(@week), last_frame = await Window.next_frame()
  while @week < last_week {
    now = await Window.next_frame()

    // A hidden tab gets no frames, and shouldn't leap ahead when it's shown again.
    exact_week += min(now - last_frame, 250.0) / 1000.0 * weeks_in_a_second
    last_frame = now
    @week = exact_week.to_int_clamped(0, last_week)
  }
}

// It comes to rest on a notch of the slider, so that the slider can find this moment again.
pub fn pause() {
  play.stop()
  @week = @week.ceil_div(weeks_in_a_season) * weeks_in_a_season
}

pub action sweep_on() {
  skip if running

  while @minutes < sweep.longest {
    @minutes += 1
    await sleep(time_for_a_stroke)
  }
}
