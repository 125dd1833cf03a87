circle { fill: none; vector-effect: non-scaling-stroke }
.shadow { stroke: var(--slate); stroke-width: 6 }
.ring { stroke: white; stroke-width: 2 }

/* A heavy ring would hide the neighbors. */
.shadow.fine { stroke-width: 2.5 }
.ring.fine { stroke-width: 1.25 }

.receding { stroke-opacity: 0.4 }

/* Stet's look has a .badge of its own, with rules that don't suit these. */
.group-badge, .blank-badge {
  min-width: 1.5em;
  padding: 0.1em 0.45em;
  border-radius: 1em;
  background: var(--ivory);
  color: var(--slate);
  font-weight: 600;
  font-variant-numeric: tabular-nums;
  box-decoration-break: clone;
}
