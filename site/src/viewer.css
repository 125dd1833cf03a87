section { --words-height: 11.5rem; display: grid; gap: 0.5rem; justify-items: center; text-align: center }
hgroup { display: block }
hgroup p { margin: 0; color: var(--mist); font-variant-numeric: tabular-nums }
h2 { align-items: end; font-size: 1.7rem }
.numbers { display: flex; flex-wrap: wrap; gap: 0 0.6rem; place-content: start center }

.plate { position: relative; width: min(100%, var(--map) - var(--words-height)); max-width: var(--largest-disc) }

.caption { font: italic 1.08rem / 1.4 var(--font-heading); text-wrap: balance }

.row { justify-content: center }

/* A touch screen's larger words would put the buttons on two rows, even on a laptop. */
button { font-size: 0.875rem }

.guides { fill: none; stroke: var(--hairline); stroke-width: 4; opacity: 0.7 }

/* In a short window, the words give way before the picture does. */
@media (width > 60rem) and (max-height: 45rem) {
  section { --words-height: 8.5rem; gap: 0.3rem }
  h2 { font-size: 1.4rem }
  .caption { font-size: 0.95rem; line-height: 1.3 }
}

@media (max-width: 60rem) {
  section { grid-template-columns: 1.1fr 1fr; gap: 0.4rem 1rem; justify-items: start; text-align: start }
  hgroup { align-self: end }
  .numbers { justify-content: start }
  h2 { font-size: clamp(1.2rem, 4vw, 1.7rem) }
  hgroup p { font-size: clamp(0.78rem, 3.6vw, 1em) }
  .plate { grid-area: 1 / 1 / 3; justify-self: center; width: 100% }
  .caption { font-size: clamp(0.9rem, 2.6vw, 1.08rem); line-height: 1.3 }
  .row { grid-column: 1 / -1; justify-self: center }
  button { font-size: 0.82rem }
  button :global(svg) { display: none }
}

/* On a phone that's on its side, there's no room for the buttons under the picture. */
@media (35rem < width <= 60rem) and (max-height: 34rem) {
  section { grid-template-columns: min(var(--largest-disc), 40%) 1fr }
  .plate { grid-row-end: 4; align-self: center }
  .row { grid-column: 2; justify-self: start; justify-content: start; align-self: start }
}
