// The button under the large picture, which suggests what to try next.
import ./captions { Sight }
import ./river { Place }

pub table Suggestion | label: Str {
  wait               | "Let the years pass"
  sweep_on           | "Keep sweeping"
  sweep_briefly      | "Try a brief sweep"
  visit_footbridge   | "Visit the footbridge"
  visit_sandbar      | "Visit the smallest stop"
}

// What's worth trying next. Taken one after another, these make a tour of the idea.
pub table suggestion(seen: Sight, place: Place, is_fully_swept: Bool) -> Suggestion {
  :settled(:wedge) or :settled(:ribbons) | _                  | false => :sweep_on
  :settled(:whole)                       | :resting(:sandbar) | _     => :sweep_briefly
  :settled(:whole)                       | _                  | _     => :visit_sandbar
  :still_water                           | _                  | _     => :visit_footbridge
  _                                      | _                  | _     => :wait
}
