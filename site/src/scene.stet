// The sliders, and all that follows from them. Nothing here remembers how a slider got to where it
// is, so sliding back always shows what was there before.
import ./mandala { Board }
import ./pictures { Timetable, take_all, timetable }
import ./river { Rain, Week, weeks_in_a_year }
import ./sweep { Minutes }

// The page opens in midstream, after a brief sweep, so that there's something at every stop.
pub var minutes: Minutes = 5
pub var rain: Rain = 4
pub var week: Week = 24 * weeks_in_a_year

pub live original: Board = mandala.lay()
live strokes = sweep.plan(@original)
pub live sand: Board = sweep.swept(@original, @strokes[..@minutes])
pub live journeys: Timetable = timetable(@rain)
pub live gallery = take_all(@sand, @journeys, @week)

pub fn sweep_for(length: Minutes) { @minutes = length }

pub fn set_rain(strength: Rain) { @rain = strength }

pub fn go_to(time: Week) { @week = time }
