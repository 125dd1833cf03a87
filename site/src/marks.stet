// What marks the followed grains in a drawing: a ring, a spotlight on the group, and its badge.
import ./dots
import ./following
import ./geometry { Point }
import ./group { Amount }
import ./mandala { Grain }
import ./room { Blank }
import ./sand { BrightSand }

pub view Ring(at: Point, radius: Int) {
  <circle class="shadow" class.fine={following.has_group} cx={at.x} cy={at.y} r={radius}/>
  <circle class="ring" class.fine={following.has_group} cx={at.x} cy={at.y} r={radius}/>
}

// Rings the followed grain at its home, if it's one of these.
pub view RingAmong(grains: List<Grain>, radius: Int) {
  if following.grain is some(followed) and grains.has(followed) {
    <Ring at={followed.home} radius={radius}/>
  }
}

// This goes round a picture's sand, which recedes behind the group's `members` at their homes.
pub view Spotlight(members: List<Grain>, width: Int, children: view()) {
  <g class.receding={following.has_group}>children()</g>
  if following.has_group { <BrightSand dots={dots.at_home(members)} width={width}/> }
}

// How many of the group a picture has. Where there's no room for words, only a screen reader gets
// them.
pub view Badge(count: Int, is_short: Bool = false, ...span) {
  <span class="group-badge" ...>
    "{count}"<span class.sr-only={is_short}>" of the {following.amount.name}"</span>
  </span>
}

// This takes up as much room as the widest Badge.
pub view BlankBadge() {
  <Blank class="blank-badge" text="{Amount.handful.size} of the {Amount.handful.name}"/>
}
