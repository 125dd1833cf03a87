section {
  position: relative;
  container-type: inline-size;
  width: 100%;
  overflow: clip;
  border-radius: 1rem;
  background: var(--land);
}

svg { position: absolute; inset: 0; width: 100%; height: 100%; pointer-events: none }
#afloat, .bright { will-change: transform }
.receding { opacity: 0.4 }

polyline { fill: none; stroke-linejoin: round }
.banks { stroke: var(--ripple) }
.water { stroke: var(--water) }

/* A station is placed by the center of its roundel, and its name hangs below that. */
.station {
  --roundel: 14.5cqw;
  position: absolute;
  display: grid;
  justify-items: center;
  gap: 0;
  width: max-content;
  padding: 0;
  background: none;
  translate: -50% calc(var(--roundel) / -2);
  font-size: clamp(2.2cqw, 0.66rem, 3.1cqw);
  line-height: 1.2;
  cursor: pointer;
}

.smallest, .travelers { --roundel: 12cqw }

.roundel {
  width: var(--roundel);
  margin-bottom: 1.2cqw;
  border-radius: 50%;
  background: var(--slate);
  outline: 0.45cqw solid var(--ivory);
}

.roundel :global(svg) { overflow: visible }
.travelers .roundel { outline: 0.3cqw dashed var(--ripple) }
.name { color: var(--ivory); font-weight: 600 }
.count { color: var(--mist); font-weight: 400; font-variant-numeric: tabular-nums }

/* The group's number is pinned just outside the roundel, where it hides none of the picture. */
.shoulder {
  position: absolute;
  left: calc(50% + var(--roundel) * 0.38);
  bottom: calc(100% - var(--roundel) * 0.2);
}

/* For these two, the river or the map's edge is in the way. */
:is(.travelers, .sea) .shoulder { left: 50%; bottom: 100%; translate: -50% }

.station:hover .roundel { outline-color: var(--saffron) }
.station[aria-pressed="true"] .name { color: var(--saffron) }

.station[aria-pressed="true"] .roundel {
  outline-color: var(--saffron);
  box-shadow: 0 0 0 1.4cqw #f5b33140;
}
