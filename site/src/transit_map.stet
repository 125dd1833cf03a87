// The river, with each place's picture in its roundel.
import ./dots
import ./following { Ring, RingAmong, Tally }
import ./geometry { Point }
import ./looking
import ./pictures { Picture }
import ./river { Place }
import ./route { Line, map_height, map_width }
import ./sand { Disc, Sand }
import ./scene
import ./scenery { Scenery }
import ./words

// The travelers have no stop, so their picture is in a corner, like a map's key.
const travelers_corner = Point { x: 270, y: 2540 }

pub view TransitMap() {
  live line = Line()
  live outline = @line.outline()
  live travelers = pictures.find(scene.gallery, :traveling)
  live afloat = @line.afloat(@travelers, scene.journeys, scene.rain, scene.week)

  <section id="map" aria-label="The river">
    <svg viewBox="0 0 {map_width} {map_height}" aria-hidden="true">
      <Scenery rain={scene.rain}/>
      <polyline class="banks" points={@outline} stroke-width={route.river_width(scene.rain) + 16}/>
      <polyline class="water" points={@outline} stroke-width={route.river_width(scene.rain)}/>
    </svg>
    <svg id="afloat" viewBox="0 0 {map_width} {map_height}" aria-hidden="true">
      // Every other layer is painted in reverse, so that no color is uppermost in them all.
      for i, layer in @afloat key i {
        <Sand dots={layer} width={12} is_reversed={i % 2 == 1}/>
      }
    </svg>
    for i, picture in scene.gallery key i { <Station picture={picture} tally_id="tally-{i}"/> }
    // This ring is drawn last, so that it still shows while its grain passes under a roundel.
    <svg id="followed" viewBox="0 0 {map_width} {map_height}" aria-hidden="true">
      if following.spot is some(spot) and @travelers.spots.has(spot) {
        distance = scene.journeys[spot].distance(scene.week)
        <Ring at={@line.position(spot, distance, scene.rain)} radius={44}/>
      }
    </svg>
  </section>
}

fn position(place: Place) -> Point {
  match place {
    :resting(stop) => route.station(stop)
    :traveling => travelers_corner
  }
}

view Station(picture: Picture, tally_id: HtmlName) {
  live title = "{words.title(picture.place)}"
  live at = position(picture.place)
  live members = following.members_at([picture.place])

  <button
    class="plain station"
    class.travelers={picture.place == :traveling}
    class.smallest={picture.place == :resting(:sandbar)}
    style.left="{100.0 * F64(@at.x) / F64(map_width)}%"
    style.top="{100.0 * F64(@at.y) / F64(map_height)}%"
    aria-label={@title}
    aria-describedby={if following.has_group { some(tally_id) } else { none }}
    aria-pressed={looking.shown_places.has(picture.place)}
    on.click={
      looking.visit(picture.place)
      Window.scroll_into_view("picture")
    }
  >
    <span class="roundel">
      <Disc label="A small picture of {words.grains(picture.grains.size)}">
        <Sand dots={dots.at_home(picture.grains)} width={dots.filling_width(picture.grains)}/>
        <RingAmong grains={picture.grains} radius={110}/>
      </Disc>
    </span>
    <span class="name">{@title}</span>
    <span class="count">{picture.grains.size.with_commas()}</span>
    if following.has_group {
      <Tally id={tally_id} class="shoulder" count={@members.size} is_short={true}/>
    }
  </button>
}
