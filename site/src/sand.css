/* A layer of its own saves a disc from being painted again whenever something near it moves. */
svg { display: block; width: 100%; will-change: transform }
circle { fill: var(--slate); stroke: var(--hairline); vector-effect: non-scaling-stroke }
.overlay { position: absolute; inset: 0; pointer-events: none }
.glow { filter: blur(0.25rem); mix-blend-mode: lighten; clip-path: circle(48.5%) }
.rims { stroke: white }
path { pointer-events: none }

.wine { stroke: var(--wine) }
.madder { stroke: var(--madder) }
.lapis { stroke: var(--lapis) }
.sky { stroke: var(--sky) }
.jade { stroke: var(--jade) }
.mint { stroke: var(--mint) }
.amber { stroke: var(--amber) }
.saffron { stroke: var(--saffron) }
.chalk { stroke: var(--chalk) }
