// What the page calls its places and its sliders' settings.
import ./river { Place, Rain, Stop, Week, weeks_in_a_year }
import ./sweep { Minutes }

pub fn title(place: Place) -> Str {
  match place {
    :resting(stop) => stop.title
    :traveling => "Travelers"
  }
}

pub fn grains(count: Int) -> Text {
  if count == 1 { "1 grain" } else { "{count.with_commas()} grains" }
}

pub fn stops(count: Int) -> Text {
  if count == Stop.all.size { "all nine stops" } else { count.with_noun("stop", "stops") }
}

pub fn sweeping(minutes: Minutes) -> Text {
  length = "{minutes} min"
  if minutes == 0 { return "Not at all" }
  if minutes <= sweep.longest_brief { return "Brief, {length}" }
  if sweep.is_patient(minutes) { "Patient, {length}" } else { "Longer, {length}" }
}

pub table rains(rain: Rain) -> Str {
  0 => "Mist"
  1 => "Drizzle"
  2 => "Light"
  3 => "Showery"
  4 => "Steady"
  5 => "Soaking"
  6 => "Heavy"
  7 => "Torrential"
  8 => "Monsoon"
}

pub fn year(week: Week) -> Int { week / weeks_in_a_year }

pub fn time(week: Week) -> Text {
  if week == 0 { return "Just poured" }
  if year(week) == 0 { "Under a year" } else { year(week).with_noun("year", "years") }
}

// All that each slider's setting can say. Which is the widest depends on the font.
pub const all_sweeps = wordings(sweep.longest, minutes => sweeping(minutes))
pub const all_rains = wordings(river.heaviest_rain, rain => rains(rain))
pub const all_times = wordings(river.last_week, week => time(week))

fn wordings(last: Int, word: fn(Int) -> Text) -> List<Text> {
  var found = List<Text>()
  for setting in 0..=last { _ = found.push_unique(word(setting)) }
  found
}

expect [0, 1, 1200].map(grains) == ["0 grains", "1 grain", "1,200 grains"]
expect [1, 8, 9].map(stops) == ["1 stop", "8 stops", "all nine stops"]
expect sweeping(0) == "Not at all" and sweeping(1) == "Brief, 1 min"
expect sweeping(8) == "Brief, 8 min" and sweeping(9) == "Longer, 9 min"
expect sweeping(44) == "Longer, 44 min" and sweeping(45) == "Patient, 45 min"
expect time(0) == "Just poured" and time(51) == "Under a year" and time(103) == "1 year"
