// Going from one grain to the next with the arrow keys.
import ./mandala { Grain }

// The arrows are a hair askew, so that no grain lies exactly between two. Steps along such a
// diagonal could go back and forth, and leave a grain out of reach.
pub table Arrow | key: Str     | x: Int | y: Int {
  left          | "ArrowLeft"  | -5000  | -1
  right         | "ArrowRight" | 5000   | 1
  up            | "ArrowUp"    | 1      | -5000
  down          | "ArrowDown"  | -1     | 5000
}

// The first grain in the quarter that the arrow points to. The four quarters leave nothing out and
// have no end, so a step can cross any gap.
pub fn next(grains: [Grain], from: Grain, arrow: Arrow) -> Grain? {
  claim if result is some(step) { grains.has(step) and arrow.points_at(from, step) }
  claim every grain in grains {
    if arrow.points_at(from, grain) {
      result is some(step) and arrow.offset(from, step).0 <= arrow.offset(from, grain).0
    }
  }

  grains.filter(grain => arrow.points_at(from, grain)).min_by(grain => arrow.offset(from, grain).0)
}

fn Arrow.points_at(self, from: Grain, to: Grain) -> Bool {
  (ahead, aside) = @offset(from, to)
  ahead > aside
}

// How far ahead `to` lies, and how far to one side.
fn Arrow.offset(self, from: Grain, to: Grain) -> (Int, Int) {
  (across, below) = (to.home.x - from.home.x, to.home.y - from.home.y)
  (across * @x + below * @y, (across * @y - below * @x).abs())
}

// So the arrows can reach every grain in a picture.
pub proof fn some_arrow_leads_closer(grains: [Grain], from: Grain, to: Grain) {
  require grains.has(to), from.home != to.home

  spec arrow = toward(from, to)
  claim next(grains, from, arrow) is some(step)
    and grains.has(step)
    and 0 <= blocks_between(step, to) < blocks_between(from, to)

  prove arrow.points_at(from, to)
}

spec fn toward(from: Grain, to: Grain) -> Arrow {
  Arrow.all.first_where(arrow => arrow.points_at(from, to)) else :down
}

spec fn blocks_between(one: Grain, other: Grain) -> Int {
  (ahead, aside) = Arrow.right.offset(one, other)
  ahead.abs() + aside
}
