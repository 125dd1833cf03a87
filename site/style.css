@import "stet/look";

@palette { color: #f0b040; gray: cool }

/* The page is always dark, since loose grains of color are lost on white. */
:root {
  --font-heading: "Iowan Old Style", "Palatino Linotype", Palatino, Georgia, "Liberation Serif", serif;
  --night: #11161f;
  --land: #171e2a;
  --slate: #090c12;
  --hairline: #2c3545;
  --ivory: #efe7d6;
  --mist: #a3adbd;
  --water: #1b4257;
  --ripple: #6fb0cc;
  --lapis: #4272e0;
  --madder: #dc4638;
  --jade: #2cb592;
  --saffron: #f5b331;
  --chalk: #f6f0e2;
}

body { background: var(--night) }

h1, h2, h3 { font-family: var(--font-heading); font-weight: 400; letter-spacing: 0; margin: 0 }

p, figure { margin: 0 }
