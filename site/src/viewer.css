section { --words-height: 11.5rem; display: grid; gap: 0.5rem; justify-items: center; text-align: center }
hgroup { display: flex; flex-flow: wrap; gap: 0 0.6rem; align-items: baseline; justify-content: center }
hgroup p { margin: 0 }
h2 { width: 100%; font-size: 1.7rem }
.share { color: var(--mist); font-variant-numeric: tabular-nums }

.plate { position: relative; width: min(100%, var(--map) - var(--words-height)); max-width: var(--largest-disc) }

/* There's room for the longest caption, so that nothing jumps when it changes. */
.caption { min-height: 3lh; font: italic 1.08rem / 1.4 var(--font-heading); text-wrap: balance }

.row { justify-content: center }
.guides { fill: none; stroke: var(--hairline); stroke-width: 4; opacity: 0.7 }

/* In a short window, the words give way before the picture does. */
@media (width > 60rem) and (max-height: 45rem) {
  section { --words-height: 8.5rem; gap: 0.3rem }
  h2 { font-size: 1.4rem }
  .caption { min-height: 2lh; font-size: 0.95rem; line-height: 1.3 }
}

@media (max-width: 60rem) {
  section { grid-template-columns: 1.1fr 1fr; gap: 0.4rem 1rem; justify-items: start; text-align: start }

  /* There's room for a group's number, so that the buttons stay put when it comes and goes. */
  hgroup { min-height: 4.25rem; align-self: end; place-content: end start }
  h2 { font-size: clamp(1.2rem, 4vw, 1.7rem) }
  hgroup p { font-size: clamp(0.78rem, 3.6vw, 1em) }
  .plate { grid-area: 1 / 1 / 3; justify-self: center; width: 100% }
  .caption { min-height: 7lh; font-size: clamp(0.9rem, 2.6vw, 1.08rem); line-height: 1.3 }
  .row { grid-column: 1 / -1; justify-self: center }
  button { font-size: 0.82rem }
  button :global(svg) { display: none }
}

/* On a phone that's on its side, there's no room for the buttons under the picture. */
@media (35rem < width <= 60rem) and (max-height: 34rem) {
  section { grid-template-columns: min(var(--largest-disc), 40%) 1fr }
  hgroup { min-height: 0 }
  .plate { grid-row-end: 4; align-self: center }
  .caption { min-height: 4lh }
  .row { grid-column: 2; justify-self: start; justify-content: start; align-self: start }
}
