circle { fill: none; vector-effect: non-scaling-stroke }
.shadow { stroke: var(--slate); stroke-width: 6 }
.ring { stroke: white; stroke-width: 2 }

.picker { cursor: crosshair }

.story { display: flex; gap: 1rem; align-items: center; min-height: 2lh; margin-top: 0.5rem; color: var(--mist) }
.story p { flex: 1 }
