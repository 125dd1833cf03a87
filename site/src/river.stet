// The river. It knows a grain only by its spot, which is its turn in the pour, and never by its
// color or its home. So whatever picture a stop ends up with is the brushes' doing.
import ./mandala { Spot }
import ./noise

// `room` is how many grains a stop can hold in the gentlest rains.
pub table Stop | title: Str       | room: Int {
  steps        | "Pouring Steps"  | 1300
  footbridge   | "Footbridge"     | 1900
  mill         | "Water Mill"     | 1400
  terrace      | "Rice Terrace"   | 1800
  pool         | "Gorge Pool"     | 1500
  sandbar      | "Little Sandbar" | 1000
  ferry        | "Ferry Landing"  | 1300
  mangroves    | "Mangroves"      | 1400
  sea          | "Sea"            | 12_800
}

pub const heaviest_rain = 8
pub type Rain = Int where 0 <= it <= heaviest_rain

pub const weeks_in_a_year = 52
pub const last_week = 60 * weeks_in_a_year
pub type Week = Int where 0 <= it <= last_week

// As on any transit map, the stops are evenly spaced. This is the distance between two.
pub const leg = 10_000

// Sand is moved by the water that has flowed past it, so a journey is first reckoned in water.
const gentlest_flow = 10
const water_for_a_leg = 1200

// A grain that lodges in the steps never leaves. Every other journey takes time.
pub data Journey { leaves: Week, arrives: Week, stop: Stop }
  where if stop == :steps { leaves == arrives } else { leaves < arrives }

pub type Place = resting(Stop) | traveling

// Each stop fills in its turn, and the rest of the sand goes by. Heavier rains scour the banks,
// which leaves less room.
fn destination(spot: Spot, rain: Rain) -> Stop {
  spec percent = 100 - 3 * rain
  claim (room_down_to(result) - result.room) * percent
    <= 100 * spot
    < room_down_to(result) * percent

  Stop.all.first_where(stop => 100 * spot < room_down_to(stop) * (100 - 3 * rain)) else :sea
}

fn room_down_to(last: Stop) -> Int { Stop.all[..Int(last) + 1].sum(stop => stop.room) }

pub fn journey(spot: Spot, rain: Rain) -> Journey {
  // Each leg takes a year at least, even in the heaviest rains.
  claim result.arrives - result.leaves >= Int(result.stop) * weeks_in_a_year

  stop = destination(spot, rain)
  if stop == :steps { return Journey { leaves: 0, arrives: 0, stop } }

  lifted = spot / 2 + 30 * noise.percentile(:departure, spot)
  soonest = lifted + Int(stop) * water_for_a_leg
  landed = soonest + delay(spot, gentlest_flow * last_week - soonest)
  flow = gentlest_flow + rain
  Journey { leaves: lifted / flow, arrives: landed / flow, stop }
}

// Most grains ride the current, but a few creep along the bed for decades.
fn delay(spot: Spot, longest: Size) -> Int {
  claim 0 <= result <= longest

  slowness = noise.percentile(:pace, spot)
  longest * slowness / 100 * slowness / 100 * slowness / 100
}

pub fn Journey.place(self, week: Week) -> Place {
  if week <= @leaves { return :resting(:steps) }
  if week < @arrives { :traveling } else { :resting(@stop) }
}

// How far the grain is below the Pouring Steps.
pub fn Journey.distance(self, week: Week) -> Int {
  // The map and the pictures agree: a grain that rests at a stop is exactly that far down.
  claim if @place(week) is :resting(stop) { result == Int(stop) * leg }
  claim if @place(week) == :traveling { 0 < result < Int(@stop) * leg }
  claim 0 <= result <= Int(@stop) * leg

  if week <= @leaves { return 0 }
  if week >= @arrives { return Int(@stop) * leg }
  Int(@stop) * leg * (week - @leaves) / (@arrives - @leaves)
}

pub proof fn sand_starts_at_the_steps_and_ends_at_rest(spot: Spot, rain: Rain) {
  claim journey(spot, rain).place(0) == :resting(:steps)
  claim journey(spot, rain).place(last_week) == :resting(journey(spot, rain).stop)
}

pub proof fn sand_never_goes_upstream(trip: Journey, earlier: Week, later: Week) {
  require earlier <= later
  claim trip.distance(earlier) <= trip.distance(later)
}

pub proof fn settled_sand_stays(trip: Journey, stop: Stop, earlier: Week, later: Week) {
  require earlier <= later, stop != :steps, trip.place(earlier) == :resting(stop)
  claim trip.place(later) == :resting(stop)
}

pub proof fn heavier_rain_carries_sand_at_least_as_far(spot: Spot, lighter: Rain, heavier: Rain) {
  require lighter <= heavier
  claim Int(journey(spot, lighter).stop) <= Int(journey(spot, heavier).stop)
}

// The slider says that heavier rains take more to the sea, sooner.
pub proof fn heavier_rain_reaches_the_sea_no_later(
  spot: Spot,
  lighter: Rain,
  heavier: Rain,
  week: Week,
) {
  require lighter <= heavier, journey(spot, lighter).place(week) == :resting(:sea)
  claim journey(spot, heavier).place(week) == :resting(:sea)
}

// So each stop's sand is one run of the pour, which is a wedge of the swept board.
pub proof fn stops_fill_in_turn(earlier: Spot, later: Spot, rain: Rain) {
  require earlier <= later
  claim Int(journey(earlier, rain).stop) <= Int(journey(later, rain).stop)
}

// Each stop gets 750 grains at least. A river that moved no sand would keep all the rules above.
pub proof fn no_stop_goes_without(stop: Stop, rain: Rain, spot: Spot) {
  spec first = (room_down_to(stop) - stop.room) * (100 - 3 * rain) / 100
  claim 0 <= first and first + 750 <= mandala.grain_count
  claim if first <= spot < first + 750 { journey(spot, rain).stop == stop }
}

pub proof fn sand_never_leaps(spot: Spot, rain: Rain, week: Week, next: Week) {
  require next == week + 1

  spec trip = journey(spot, rain)
  claim trip.distance(next) - trip.distance(week) <= leg / 50

  if trip.leaves <= week < trip.arrives {
    an_even_step_is_short(Int(trip.stop) * leg, trip.arrives - trip.leaves, week - trip.leaves)
  }
}

proof fn an_even_step_is_short(length: Int, weeks: Int, passed: Int) {
  require 0 <= passed < weeks, 0 <= length <= weeks * (leg / 50)
  claim length * (passed + 1) / weeks - length * passed / weeks <= leg / 50
}
