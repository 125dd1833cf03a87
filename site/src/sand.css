/* A layer of its own saves a disc from being painted again whenever something near it moves. */
svg { display: block; width: 100%; will-change: transform }
circle { fill: var(--slate); stroke: var(--hairline); vector-effect: non-scaling-stroke }
.overlay { position: absolute; inset: 0; pointer-events: none }
.glow { filter: blur(0.4rem); mix-blend-mode: lighten }
path { pointer-events: none }

.lapis { stroke: var(--lapis) }
.madder { stroke: var(--madder) }
.jade { stroke: var(--jade) }
.saffron { stroke: var(--saffron) }
.chalk { stroke: var(--chalk) }
