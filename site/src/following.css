circle { fill: none; vector-effect: non-scaling-stroke }
.shadow { stroke: var(--slate); stroke-width: 6 }
.ring { stroke: white; stroke-width: 2 }

/* A heavy ring would hide the neighbors. */
.shadow.fine { stroke-width: 2.5 }
.ring.fine { stroke-width: 1.25 }

.receding { stroke-opacity: 0.4 }

.picker { cursor: crosshair }

.tally, .blank-tally {
  min-width: 1.5em;
  padding: 0.1em 0.45em;
  border-radius: 1em;
  background: var(--ivory);
  color: var(--slate);
  font-weight: 600;
  font-variant-numeric: tabular-nums;
  box-decoration-break: clone;
}

.story { display: flex; flex-wrap: wrap; gap: 0.4rem 1rem; align-items: center; color: var(--mist) }
.story p { flex: 1 1 17rem; align-items: center }

.controls { display: flex; flex-wrap: wrap; gap: 0.4rem; align-items: center }
