main {
  --margin: max(clamp(1rem, 2.5vw, 2.5rem), (100vw - 110rem) / 2);
  display: grid;
  grid-template: auto 1fr auto / minmax(0, 1fr);
  min-height: 100dvh;
  background: var(--night);
  color: var(--ivory);
}

header { display: flex; flex-wrap: wrap; gap: 0.4rem 2.5rem; align-items: center; padding: 1.1rem var(--margin) 0 }
h1 { font-size: clamp(1.9rem, 3vw, 2.6rem) }
header p { flex: 1 1 28rem; max-width: 46rem; color: var(--mist) }

/* The map is as large as the window's height allows, and the circles keep in step with it. */
.stage {
  --map: clamp(23.5rem, 100dvh - 15.25rem, 52rem);

  /* In a short window, a disc shrinks to the room that the sliders leave. */
  --largest-disc: max(8rem, 100svh - var(--sliders-height) - 0.5rem);
  display: grid;
  grid-template-columns: min(max(var(--map) * 0.41, 14.25rem), 18vw) min(var(--map) * 1.04, 45vw) minmax(0, 30rem);
  gap: 0.5rem 2.2vw;
  place-content: center space-between;
  align-items: center;
  padding: 0.6rem var(--margin);
}

/* The story runs under both the map and the picture, where it takes the least height. */
@media (width > 60rem) {
  .stage > :global(:first-child) { grid-row: 1 / 3 }
  .stage :global(.story) { grid-area: 2 / 2 / 3 / 4 }
}

/* The sliders lie over the foot of the window, so whatever is scrolled to must stop above them. */
.stage :global(*) { scroll-margin-block: 0.5rem var(--sliders-height) }

@media (max-width: 60rem) {
  .stage { grid-template-columns: minmax(0, 40rem); justify-content: center; gap: 0.9rem }

  /* The picture comes straight after the map, so that both can be seen at once. */
  .stage :global(.story) { order: 1 }
}
