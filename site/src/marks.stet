// What marks the followed grains in a drawing: a ring, a spotlight on the group, and its badge.
import ./dots
import ./following
import ./geometry { Point }
import ./group { Amount }
import ./mandala { Grain }
import ./room { Blank }
import ./sand { BrightSand }

pub view Ring(at: Point, radius: Int) {
  <circle class="shadow" class.fine={following.has_group} cx={at.x} cy={at.y} r={radius}/>
  <circle class="ring" class.fine={following.has_group} cx={at.x} cy={at.y} r={radius}/>
}

// Rings the followed grain at its home, if it's one of these.
pub view RingAmong(grains: List<Grain>, radius: Int) {
  if following.grain is some(followed) and grains.has(followed) {
    <Ring at={followed.home} radius={radius}/>
  }
}

// This goes round a picture's sand, which recedes behind the group's `members` at their homes.
pub view Spotlight(members: List<Grain>, width: Int, children: view()) {
  <g class.receding={following.has_group}>children()</g>
  if following.has_group { <BrightSand dots={dots.at_home(members)} width={width}/> }
}

// How many of the group a picture has. A short badge's words are only for a screen reader, and a
// blank one only takes up room.
pub view Badge(
  count: Int,
  amount: Amount,
  is_short: Bool = false,
  is_blank: Bool = false,
  ...span,
) {
  live of_what = " of the {amount.name}"

  if is_blank {
    <Blank class="blank-badge" text="{count}{@of_what}"/>
  } else {
    <span class="group-badge" ...>"{count}"<span class.sr-only={is_short}>{@of_what}</span></span>
  }
}
