// Choosing a grain to follow, by touch or with the arrow keys.
import ./following
import ./geometry { origin }
import ./mandala { Grain }
import ./sand { disc_radius }
import ./steering { Arrow }

// A touch that's further than this from every grain follows none.
const reach = 150.0

// This goes round a Disc in which `grains` are drawn at home, and lets the visitor choose one.
pub view GrainPicker(label: Str, grains: List<Grain>, children: view(), ...div) {
  <div
    class="picker"
    role="application"
    aria-label="{label}. The arrow keys choose a grain."
    tabindex="0"
    on.keydown={follow_next(grains, event)}
    ...
  >
    <div role="presentation" on.click={follow_nearest(grains, event)}>children()</div>
  </div>
}

fn follow_nearest(grains: [Grain], touch: PointerEvent) {
  scale = F64(2 * disc_radius) / touch.width
  point = geometry.rounded(touch.x * scale - F64(disc_radius), touch.y * scale - F64(disc_radius))
  touched = grains
    .filter(near => near.home.distance_to(point) < reach)
    .min_by(near => near.home.distance_to(point))
  if touched is some(grain) { following.follow(grain) } else { following.let_go() }
}

// If none of these grains is being followed, the first press starts from the middle.
fn follow_next(grains: [Grain], press: KeyEvent) {
  if press.alt or press.ctrl or press.meta { return }
  arrow = Arrow.all.first_where(one => one.key == press.key) else return
  press.prevent_default()
  chosen = if following.grain is some(followed) and grains.has(followed) {
    steering.next(grains, followed, arrow)
  } else {
    grains.min_by(near => near.home.distance_to(origin))
  }

  if chosen is some(grain) { following.follow(grain) }
}
