path { fill: none; stroke-linecap: round; stroke-linejoin: round }
.land { stroke: #3a465a; stroke-width: 9 }
.sea { fill: var(--water); opacity: 0.55 }
.waves { stroke: var(--ripple); stroke-width: 8; opacity: 0.5 }
.rain { stroke: var(--ripple); stroke-width: 5; opacity: 0.25 }
