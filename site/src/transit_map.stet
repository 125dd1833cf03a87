// The river, with each place's picture in its roundel.
import ./dots { Dots }
import ./following
import ./geometry { Point }
import ./looking
import ./marks { Badge, Ring, RingAmong, Spotlight }
import ./pictures { Picture }
import ./river { Place }
import ./route { Line, map_height, map_width }
import ./sand { Disc, Rims, Sand }
import ./scene
import ./scenery { Scenery }
import ./words

// The travelers have no stop, so their picture is in a corner, like a map's key.
const travelers_corner = Point { x: 270, y: 2540 }

// On the river, the group's grains are as wide as they can be without lying over the banks.
const member_width = 28

pub view TransitMap() {
  live line = Line()
  live outline = @line.outline()
  live travelers = pictures.find(scene.gallery, :traveling)
  live afloat = @line.afloat(@travelers, scene.journeys, scene.rain, scene.week)
  live members = pictures.find(following.parts, :traveling)

  // A group is a smaller crowd, and every layer costs time in every frame.
  live members_afloat =
    @line.afloat(@members, scene.journeys, scene.rain, scene.week, layer_count: 4)

  <section id="map" aria-label="The river" style.aspect-ratio="{map_width} / {map_height}">
    <svg viewBox="0 0 {map_width} {map_height}" aria-hidden="true">
      <Scenery rain={scene.rain}/>
      <polyline class="banks" points={@outline} stroke-width={route.river_width(scene.rain) + 16}/>
      <polyline class="water" points={@outline} stroke-width={route.river_width(scene.rain)}/>
    </svg>
    <svg
      id="afloat"
      class.receding={following.has_group}
      viewBox="0 0 {map_width} {map_height}"
      aria-hidden="true"
    >
      <Layers layers={@afloat} width={12}/>
    </svg>
    if following.has_group {
      <svg
        id="members-afloat"
        class="bright"
        viewBox="0 0 {map_width} {map_height}"
        aria-hidden="true"
      >
        <Rims
          path={@members_afloat.map(layer => layer.path_of_all()).join("")}
          width={member_width}
        />
        <Layers layers={@members_afloat} width={member_width}/>
      </svg>
    }
    // A roundel hides the travelers under it, so that the only grains seen there are its own.
    for i, picture in scene.gallery key i { <Station picture={picture} badge_id="badge-{i}"/> }
    // This ring is drawn last, so that it still shows while its grain passes under a roundel.
    <svg id="followed" viewBox="0 0 {map_width} {map_height}" aria-hidden="true">
      if following.spot is some(spot) and @travelers.spots.has(spot) {
        distance = scene.journeys[spot].distance(scene.week)
        <Ring at={@line.position(spot, distance, scene.rain)} radius={44}/>
      }
    </svg>
  </section>
}

// Every other layer is painted in reverse, so that no color is uppermost in them all.
view Layers(layers: List<Dots>, width: Int) {
  for i, layer in layers key i {
    <Sand dots={layer} width={width} is_reversed={i % 2 == 1}/>
  }
}

fn position(place: Place) -> Point {
  match place {
    :resting(stop) => route.station(stop)
    :traveling => travelers_corner
  }
}

view Station(picture: Picture, badge_id: HtmlName) {
  live title = "{words.title(picture.place)}"
  live at = position(picture.place)
  live members = following.members_at([picture.place])

  <button
    class="plain station"
    class.travelers={picture.place == :traveling}
    class.sea={picture.place == :resting(:sea)}
    class.smallest={picture.place == :resting(:sandbar)}
    style.left="{100.0 * F64(@at.x) / F64(map_width)}%"
    style.top="{100.0 * F64(@at.y) / F64(map_height)}%"
    aria-label={@title}
    aria-describedby={if following.has_group { some(badge_id) } else { none }}
    aria-pressed={looking.shown_places.has(picture.place)}
    on.click={
      looking.visit(picture.place)

      // If the window is too small for the words and the buttons too, the picture comes first.
      Window.scroll_into_view("viewer")
      Window.scroll_into_view("picture")
    }
  >
    <span class="roundel">
      <Disc label="A small picture of {words.grains(picture.grains.size)}">
        <Spotlight members={@members} width={100}>
          <Sand dots={dots.at_home(picture.grains)} width={dots.filling_width(picture.grains)}/>
        </Spotlight>
        // A close ring would hide a whole pinch in so small a picture.
        <RingAmong grains={picture.grains} radius={if following.has_group { 330 } else { 110 }}/>
      </Disc>
    </span>
    <span class="name">{@title}</span>
    <span class="count">{picture.grains.size.with_commas()}</span>
    if following.has_group {
      <Badge
        id={badge_id}
        class="shoulder"
        count={@members.size}
        amount={following.amount}
        is_short={true}
      />
    }
  </button>
}
