// The mandala before and after the brushes.
import ./dots
import ./following
import ./group { Amount }
import ./looking
import ./mandala { Spot, grain_count }
import ./marks { Ring, RingAmong, Spotlight }
import ./picker { GrainPicker }
import ./room { Steady }
import ./sand { BrightSand, Disc, Overlay, Sand }
import ./scene

fn note(followed: Amount) -> Text {
  bright = if followed == :grain {
    "those in the large picture"
  } else {
    "the {followed.name} that you follow"
  }

  "It's scooped up clockwise. The bright grains are {bright}."
}

pub view Circle() {
  live every_spot = List.filled_by(grain_count, spot => Spot(spot))
  live told = note(if following.has_group { following.amount } else { :grain })

  <section aria-label="The circle">
    <figure>
      <GrainPicker id="laid" label="As it was laid" grains={scene.original}>
        <Disc label="The mandala as it was laid: an eight-pointed star in a ring of petals">
          <Spotlight members={following.members} width={24}>
            <Sand dots={dots.at_home(scene.original)}/>
          </Spotlight>
          <RingAmong grains={scene.original} radius={60}/>
        </Disc>
      </GrainPicker>
      <figcaption><h2>"As it was laid"</h2></figcaption>
    </figure>
    <figure>
      <div id="swept" class.receding={following.has_group}>
        <Disc label="The sand as the brushes left it">
          <Sand dots={dots.as_swept(scene.original, scene.sand, @every_spot)}/>
        </Disc>
      </div>
      <Overlay id="scoop">
        if following.has_group {
          <BrightSand
            dots={dots.as_swept(scene.original, scene.sand, following.member_spots)}
            width={32}
          />
        } else {
          <Sand dots={dots.as_swept(scene.original, scene.sand, looking.spots)}/>
        }
        if following.spot is some(spot) { <Ring at={scene.original[spot].home} radius={60}/> }
      </Overlay>
      <figcaption>
        <h2>"As it was swept"</h2>
        <p><Steady text={@told} others={Amount.all.map(note)}/></p>
      </figcaption>
    </figure>
  </section>
}
