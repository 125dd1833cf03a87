section { display: grid; gap: 0.6rem 1rem }
figcaption { margin-top: 0.4rem; text-align: center }
h2 { font-size: 1.1rem }
figure { position: relative; justify-self: center; width: min(100%, var(--largest-disc)) }
p { color: var(--mist); font-size: 0.78rem; line-height: 1.35; text-wrap: balance }
#swept { opacity: 0.58 }
#swept.receding { opacity: 0.3 }

/* Beside the map, the notes keep the column's whole width when the circles have to shrink. */
@media (width > 60rem) {
  section { container-type: inline-size }
  figure { max-width: calc(var(--map) * 0.42) }
  figcaption { margin-inline: calc(50% - 50cqw) }
}

@media (max-width: 60rem) {
  section { grid-template-columns: repeat(2, minmax(0, 13rem)); justify-content: space-evenly }
}
