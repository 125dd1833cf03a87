// Grains that several tests follow, and why. Each is given by its home, and what's said of it holds
// in steady rain, after the 3 minutes' sweep that the page opens with.
import ../geometry { Point }

// A jade grain in a petal. Its pinch ends up at two stops, or after a patient sweep at all nine.
pub const petal = Point { x: 713, y: -296 }

// Every wedge of the pour meets at the middle, so unswept this grain's group ends up at all nine
// stops. That makes for the longest stories, and a brief sweep gathers it to fewer stops.
pub const middle_grain = Point { x: 6, y: -3 }

// Its whole pinch ends up at the Footbridge. Two grains tie for the last place in that pinch.
pub const one_stop_grain = Point { x: 647, y: -481 }

// Its pinch is split evenly between the Footbridge and the Water Mill, so its story tells of a tie.
// Unswept, it all ends up at the Footbridge, which makes for one of the shortest stories.
pub const even_split_grain = Point { x: 727, y: -311 }

// At 15 years its whole handful is afloat, and is strung out under four stops.
pub const passing_grain = Point { x: -605, y: -308 }
