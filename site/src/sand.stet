import ./dots { Dots, grain_width }
import ./pattern { Color }

// The drawing reaches this far from its center, which leaves a margin round the sand.
pub const disc_radius = 1050
const disc_box = "{-disc_radius} {-disc_radius} {2 * disc_radius} {2 * disc_radius}"

// A round slate to draw sand on.
pub view Disc(label: Str, children: view()) {
  <svg viewBox={disc_box} role="img" aria-label={label}>
    <circle r={disc_radius - 5}/>
    children()
  </svg>
}

pub view Sand(dots: Dots, width: Int = grain_width, is_reversed: Bool = false) {
  live colors: List<Color> = if is_reversed { Color.all.reversed() } else { Color.all }

  <g stroke-width={width} stroke-linecap="round" fill="none">
    for color in @colors {
      <path class="{color.name}" d={dots.path(color)}/>
    }
  </g>
}

// These go under dots of this width, and show up a lone one, however dark it is.
pub view Rims(path: Str, width: Int) {
  <path class="rims" d={path} stroke-width={width * 3 / 2} stroke-linecap="round"/>
}

// Grains that stand out from the rest. In a crowd their large dots cover each other, so a small one
// on top keeps each grain's own color in its place.
pub view BrightSand(dots: Dots, width: Int) {
  <g class="bright">
    <Rims path={dots.path_of_all()} width={width}/>
    <Sand dots={dots} width={width}/>
    <Sand dots={dots}/>
  </g>
}

// A clear sheet to lay over a Disc.
pub view Overlay(children: view(), ...svg) {
  <svg class="overlay" viewBox={disc_box} aria-hidden="true" ...>children()</svg>
}

// Scattered grains as half-closed eyes would see them. Grains that touch have no need of it.
pub view Glow(dots: Dots, width: Int) {
  if width > grain_width {
    <Overlay class="glow" opacity={min(F64(width - grain_width) / 55.0, 0.38)}>
      // Small dots over large ones leave each point about the color of its nearest grain.
      for scale in [5, 3, 2] { <Sand dots={dots} width={width * scale / 2}/> }
    </Overlay>
  }
}
