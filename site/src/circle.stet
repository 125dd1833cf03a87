// The mandala before and after the brushes.
import ./dots
import ./following { GrainPicker, Ring, RingAmong }
import ./looking
import ./mandala { Spot, grain_count }
import ./sand { Disc, Overlay, Sand }
import ./scene

pub view Circle() {
  live every_spot = List.filled_by(grain_count, spot => Spot(spot))

  <section aria-label="The circle">
    <figure>
      <GrainPicker id="laid" label="As it was laid" grains={scene.original}>
        <Disc label="The mandala as it was laid: an eight-pointed star in a ring of petals">
          <Sand dots={dots.at_home(scene.original)}/>
          <RingAmong grains={scene.original} radius={60}/>
        </Disc>
      </GrainPicker>
      <figcaption><h2>"As it was laid"</h2></figcaption>
    </figure>
    <figure>
      <div id="swept">
        <Disc label="The sand as the brushes left it">
          <Sand dots={dots.as_swept(scene.original, scene.sand, @every_spot)}/>
        </Disc>
      </div>
      <Overlay id="scoop">
        <Sand dots={dots.as_swept(scene.original, scene.sand, looking.spots)}/>
        if following.spot is some(spot) { <Ring at={scene.original[spot].home} radius={60}/> }
      </Overlay>
      <figcaption>
        <h2>"As it was swept"</h2>
        <p>"It's scooped up clockwise. The bright grains are those in the large picture."</p>
      </figcaption>
    </figure>
  </section>
}
