// Tries the rules with many sweeps, each in every strength of rain.
import ../mandala { Board }
import ../pictures { Picture, Timetable }
import ../river { Rain, Stop, heaviest_rain, last_week }
import ../sweep { Minutes }

// The sand after one sweep, and its journeys in one strength of rain.
pub data Pour { minutes: Minutes, rain: Rain, sand: Board, journeys: Timetable }

// A stop's picture when the years are over.
pub fn Pour.at_the_end(self, stop: Stop) -> Picture {
  pictures.picture_of(:resting(stop), @sand, @journeys, last_week)
}

pub fn after_any_sweep(check: fn(Pour)) { after_sweeps(0, sweep.longest, check) }

pub fn after_any_brief_sweep(check: fn(Pour)) { after_sweeps(0, sweep.longest_brief, check) }

pub fn after_any_patient_sweep(check: fn(Pour)) {
  after_sweeps(sweep.shortest_patient, sweep.longest, check)
}

fn after_sweeps(shortest: Minutes, longest: Minutes, check: fn(Pour)) {
  original = mandala.lay()
  strokes = sweep.plan(original)
  timetables = List.filled_by(heaviest_rain + 1, rain => pictures.timetable(rain))
  for minutes in shortest..=longest {
    sand = sweep.swept(original, strokes[..minutes])
    for rain, journeys in timetables { check(Pour { minutes, rain, sand, journeys }) }
  }
}
