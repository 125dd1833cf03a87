section { display: grid; gap: 0.8rem; justify-items: center; text-align: center }
hgroup { display: flex; flex-flow: wrap; gap: 0 0.6rem; justify-content: center }
hgroup p { margin: 0 }
h2 { width: 100%; font-size: 1.7rem }
.share { color: var(--mist); font-variant-numeric: tabular-nums }

.plate { position: relative; width: min(100%, var(--map) - 10rem); max-width: var(--largest-disc) }

/* There's room for the longest caption, so that nothing jumps when it changes. */
.caption { min-height: 3lh; font: italic 1.08rem / 1.4 var(--font-heading); text-wrap: balance }

.row { justify-content: center }
.guides { fill: none; stroke: var(--hairline); stroke-width: 4; opacity: 0.7 }

@media (max-width: 60rem) {
  section { grid-template-columns: 1.1fr 1fr; gap: 0.4rem 1rem; justify-items: start; text-align: start }
  hgroup { align-self: end; justify-content: start }
  h2 { font-size: clamp(1.2rem, 4vw, 1.7rem) }
  .plate { grid-area: 1 / 1 / 3; justify-self: center; width: 100% }
  .caption { min-height: 7lh; font-size: clamp(0.9rem, 2.6vw, 1.08rem); line-height: 1.3 }
  .row { grid-column: 1 / -1; justify-self: center }
  button { font-size: 0.82rem }
  button :global(svg) { display: none }
}
