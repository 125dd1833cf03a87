// What the visitor is looking at: one place's picture, or a stack of them.
import ./captions { Sight }
import ./pictures { Picture, places }
import ./river { Place }
import ./scene
import ./turns

const time_to_lay_a_picture = 450ms

pub var place: Place = :resting(:footbridge)

// How many pictures have been laid on the stack, counting down the river. It's 0 if there's none.
var stacked = 0

pub live is_stacking = @stacked > 0

pub live shown: List<Picture> = if @is_stacking {
  scene.gallery[..@stacked]
} else {
  [pictures.find(scene.gallery, @place)]
}

pub live shown_places = @shown.map(picture => picture.place)
pub live spots = @shown.flat_map(picture => picture.spots)
pub live grains = pictures.laid_together(@shown)

pub live sight: Sight = if not @is_stacking {
  captions.sight(@shown[0], scene.sand, scene.journeys)
} else if @stacked < places.size {
  :growing_stack
} else {
  :full_stack
}

pub fn visit(chosen: Place) {
  take_apart()
  @place = chosen
}

pub action lay_together() {
  skip if running

  // Passing years would carry grains off the stack as fast as it's laid.
  if scene.play.running { scene.pause() }

  // The turns are settled now, whatever the sliders do while they're taken.
  heights = turns.heights(scene.gallery)
  for height in heights {
    @stacked = height
    await sleep(time_to_lay_a_picture)
  }
}

pub fn take_apart() {
  lay_together.stop()
  @stacked = 0
}
