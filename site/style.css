@import "stet/look";

@palette { color: #f0b040; gray: cool }

/* The page is always dark, since loose grains of color are lost on white. */
:root {
  --font-heading: "Iowan Old Style", "Palatino Linotype", Palatino, Georgia, "Liberation Serif", serif;
  --night: #11161f;
  --land: #171e2a;
  --slate: #090c12;
  --hairline: #2c3545;
  --ivory: #efe7d6;
  --mist: #a3adbd;
  --water: #1b4257;
  --ripple: #6fb0cc;
  --wine: #ad2b3c;
  --madder: #e2493a;
  --lapis: #3560d6;
  --sky: #6698f2;
  --jade: #1c9f80;
  --mint: #62d6ae;
  --amber: #ee8a26;
  --saffron: #fbc23c;
  --chalk: #f1e9d6;
}

/* This must be at least as tall as the bar that src/sliders.css lays out, since app.css keeps so much
   of the window's foot clear for it. If it's too little, the tests in in_view.tests fail. */
:root { --sliders-height: 8rem }

body { background: var(--night) }

h1, h2, h3 { font-family: var(--font-heading); font-weight: 400; letter-spacing: 0; margin: 0 }

p, figure { margin: 0 }
