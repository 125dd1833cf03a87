// The chosen picture, drawn large.
import ./captions
import ./dots
import ./looking
import ./sand { Disc, Glow, Sand }
import ./words

pub view Viewer() {
  live grains = looking.picture.grains
  live title = "{words.title(looking.place)}"
  live at_home = dots.at_home(@grains)
  live filling = dots.filling_width(@grains)

  <section id="viewer" aria-label="The picture">
    <hgroup>
      <h2>{@title}</h2>
      <p class="share">{captions.share(@grains.size)}</p>
    </hgroup>
    <div class="plate">
      <div id="picture">
        <Disc label="{@title}: its grains, drawn where they first lay">
          <Sand dots={@at_home} width={(4 * dots.grain_width + @filling) / 5}/>
        </Disc>
      </div>
      <Glow dots={@at_home} width={@filling}/>
    </div>
    <p class="caption" role="status">{captions.caption(looking.sight)}</p>
  </section>
}
