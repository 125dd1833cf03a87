section { display: grid; gap: 0.8rem; justify-items: center; text-align: center; scroll-margin-block: 1rem 10rem }
h2 { font-size: 1.7rem }
.share { margin: 0; color: var(--mist); font-variant-numeric: tabular-nums }
.plate { position: relative; width: min(100%, var(--map) - 14rem) }

/* There's room for the longest caption, so that nothing jumps when it changes. */
.caption { min-height: 3lh; font: italic 1.08rem / 1.4 var(--font-heading); text-wrap: balance }

.row { justify-content: center }
.guides { fill: none; stroke: var(--hairline); stroke-width: 4; opacity: 0.7 }
#picture { cursor: crosshair }
