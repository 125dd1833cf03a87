// Following a grain, which is ringed in each drawing that it's in, and perhaps its neighbors too.
import ./dots
import ./geometry { Point, origin }
import ./group { Amount }
import ./looking
import ./mandala { Grain, Spot }
import ./pictures
import ./river { Place }
import ./room { Blank, Steady }
import ./sand { BrightSand, disc_radius }
import ./scene
import ./steering { Arrow }
import ./story

// A touch that's further than this from every grain follows none.
const reach = 150.0

pub var grain: Grain? = none
pub var amount = Amount.grain

// It's the grain that is followed, so a different sweep puts it on a different journey.
pub live spot: Spot? =
  @grain.map(followed => Spot(scene.sand.find(followed) else panic("sweeping loses no grain")))

// One grain isn't a group, and has only its ring.
pub live members: List<Grain> = if @grain is some(followed) and @amount != :grain {
  group.around(followed, scene.original, @amount.size)
} else {
  []
}

pub live has_group = not @members.is_empty()
pub live member_spots = group.spots_on(scene.sand, @members)
pub live parts = group.parts(@member_spots, scene.sand, scene.journeys, scene.week)

pub fn members_at(places: [Place]) -> List<Grain> {
  places.flat_map(place => pictures.find(@parts, place).grains)
}

// This goes round a Disc in which `grains` are drawn at home, and lets the visitor choose one.
pub view GrainPicker(label: Str, grains: List<Grain>, children: view(), ...div) {
  <div
    class="picker"
    role="application"
    aria-label="{label}. The arrow keys choose a grain."
    tabindex="0"
    on.keydown={follow_next(grains, event)}
    ...
  >
    <div role="presentation" on.click={follow_nearest(grains, event)}>children()</div>
  </div>
}

fn follow_nearest(grains: [Grain], touch: PointerEvent) {
  scale = F64(2 * disc_radius) / touch.width
  point = geometry.rounded(touch.x * scale - F64(disc_radius), touch.y * scale - F64(disc_radius))
  @grain = grains
    .filter(near => near.home.distance_to(point) < reach)
    .min_by(near => near.home.distance_to(point))
}

// If none of these grains is being followed, the first press starts from the middle.
fn follow_next(grains: [Grain], press: KeyEvent) {
  if press.alt or press.ctrl or press.meta { return }
  arrow = Arrow.all.first_where(one => one.key == press.key) else return
  press.prevent_default()
  chosen = if @grain is some(followed) and grains.has(followed) {
    steering.next(grains, followed, arrow)
  } else {
    grains.min_by(near => near.home.distance_to(origin))
  }

  if chosen is not none { @grain = chosen }
}

fn follow_any() {
  choices = if looking.grains.is_empty() { scene.original[..] } else { looking.grains[..] }
  @grain = choices[Random.below(choices.size)]
}

fn choose(chosen: Amount) {
  @amount = chosen
  if chosen != :grain and @grain is none { follow_any() }
}

pub view Ring(at: Point, radius: Int) {
  <circle class="shadow" class.fine={@has_group} cx={at.x} cy={at.y} r={radius}/>
  <circle class="ring" class.fine={@has_group} cx={at.x} cy={at.y} r={radius}/>
}

// Rings the followed grain at its home, if it's one of these.
pub view RingAmong(grains: List<Grain>, radius: Int) {
  if @grain is some(followed) and grains.has(followed) {
    <Ring at={followed.home} radius={radius}/>
  }
}

// This goes round a picture's sand, which recedes behind the group's `members` at their homes.
pub view Spotlight(members: List<Grain>, width: Int, children: view()) {
  <g class.receding={@has_group}>children()</g>
  if @has_group { <BrightSand dots={dots.at_home(members)} width={width}/> }
}

// How many of the group a picture has. Where there's no room for words, only a screen reader gets
// them.
pub view Tally(count: Int, is_short: Bool = false, ...span) {
  <span class="tally" ...>
    "{count}"<span class.sr-only={is_short}>" of the {@amount.name}"</span>
  </span>
}

// This takes up as much room as the widest Tally.
pub view BlankTally() {
  <Blank class="blank-tally" text="{Amount.handful.size} of the {Amount.handful.name}"/>
}

fn offer(size: Amount) -> Text { "Follow a {size.name}" }

pub view Story() {
  live ending = group.ending(@member_spots, scene.journeys)
  live unswept = group.ending(group.spots_on(scene.original, @members), scene.journeys)
  live told: Text = if @has_group {
    story.tell_ending(@amount, @ending, if scene.minutes > 0 { some(@unswept) } else { none })
  } else if (@grain, @spot) is (some(followed), some(start)) {
    story.tell(followed.color, scene.journeys[start], scene.week)
  } else {
    "Each grain has a journey of its own. Touch one in the large picture to follow it, or tab there and use the arrow keys."
  }

  <div class="story">
    <div class="controls">
      <div class="segmented" role="group" aria-label="How much sand to follow">
        for choice in Amount.all {
          <button class="small" aria-pressed={@amount == choice} on.click={choose(choice)}>
            {choice.label}
          </button>
        }
      </div>
      <button class="small" on.click={if @grain is none { follow_any() } else { @grain = none }}>
        <Steady
          text={if @grain is none { offer(@amount) } else { "Let it go" }}
          others={Amount.all.map(offer)}
        />
      </button>
    </div>
    <p role="status"><Steady text={@told} others={story.longest}/></p>
  </div>
}
