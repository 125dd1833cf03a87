// One grain's journey, or the end of a group's, in words.
import ./group { Amount, Ending }
import ./pattern { Color }
import ./river { Journey, Stop, Week, leg }
import ./words

// This stands in for a story while nothing is followed.
pub const invitation = "Each grain has a journey of its own. Touch one in the large picture to follow it, or tab there and use the arrow keys."

pub fn tell(color: Color, journey: Journey, week: Week) -> Text {
  grain = "This {color.name} grain"
  if journey.stop == :steps { return "{grain} has lodged in the Pouring Steps for good." }

  arrival = "the {journey.stop.title} {words.time(journey.arrives)} after the pouring"
  match journey.place(week) {
    :resting(:steps) => "{grain} is waiting at the Pouring Steps. It will reach {arrival}."
    :resting(_) => "{grain} reached {arrival}, and there it stays."
    :traveling => "{grain} has left the {Stop.all[journey.distance(week) / leg].title} behind. It will reach {arrival}."
  }
}

// The brushes can gather a group as well as spread it, so this gives both numbers and no verdict.
pub fn tell_ending(amount: Amount, ending: Ending, unswept: Ending?) -> Text {
  (fullest, most) = (ending.fullest.title, words.grains(ending.most))
  gets = if ending.fullest is :steps | :mangroves { "get" } else { "gets" }
  reach = "This {amount.name} of {amount.size} ends up at {words.stops(ending.stops)}."
  told = if ending.stops == 1 {
    "All {most} of this {amount.name} end up at the {fullest}."
  } else if ending.is_tie {
    "{reach} The {fullest} {gets} {most}, as many as any."
  } else {
    "{reach} The {fullest} {gets} the most, with {most}."
  }

  other = unswept else return told
  "{told} Unswept, it would have ended up at {words.stops(other.stops)}."
}

// The stories that take the most room. One grain's is always shorter, and so is the invitation.
pub const longest: List<Text> = Stop.all.flat_map(fullest => [false, true].map(is_tie => {
  ending = Ending { stops: Stop.all.size, fullest, most: Amount.handful.size, is_tie }
  tell_ending(:handful, ending, ending)
}))

test "the story keeps up with the journey" {
  journey = Journey { leaves: 100, arrives: 400, stop: :terrace }
  ahead = "It will reach the Rice Terrace 7 years after the pouring."
  expect tell(:jade, journey, 100) == "This jade grain is waiting at the Pouring Steps. {ahead}"
  expect tell(:jade, journey, 250) == "This jade grain has left the Footbridge behind. {ahead}"
  expect tell(:jade, journey, 400)
    == "This jade grain reached the Rice Terrace 7 years after the pouring, and there it stays."
  expect tell(:amber, Journey { leaves: 0, arrives: 0, stop: :steps }, 9)
    == "This amber grain has lodged in the Pouring Steps for good."
}
