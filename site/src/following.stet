// Which grain is followed, and which of its neighbors are followed with it.
import ./group { Amount }
import ./looking
import ./mandala { Grain, Spot }
import ./pictures
import ./river { Place }
import ./scene

pub var grain: Grain? = none
pub var amount = Amount.grain

// It's the grain that is followed, so a different sweep puts it on a different journey.
pub live spot: Spot? =
  @grain.map(followed => Spot(scene.sand.find(followed) else panic("sweeping loses no grain")))

// One grain isn't a group, and has only its ring.
pub live members: List<Grain> = if @grain is some(followed) and @amount != :grain {
  group.around(followed, scene.original, @amount.size)
} else {
  []
}

pub live has_group = not @members.is_empty()
pub live member_spots = group.spots_on(scene.sand, @members)
pub live parts = group.parts(@member_spots, scene.sand, scene.journeys, scene.week)

pub fn members_at(places: [Place]) -> List<Grain> {
  places.flat_map(place => pictures.find(@parts, place).grains)
}

pub fn follow(chosen: Grain) { @grain = chosen }

pub fn let_go() { @grain = none }

// Picks a grain from the large picture, or from anywhere if that's empty.
pub fn follow_any() {
  choices = if looking.grains.is_empty() { scene.original[..] } else { looking.grains[..] }
  @grain = choices[Random.below(choices.size)]
}

pub fn choose(chosen: Amount) {
  @amount = chosen
  if chosen != :grain and @grain is none { follow_any() }
}
