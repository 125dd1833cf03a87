section { display: grid; gap: 1rem }
figcaption { margin-top: 0.4rem; text-align: center }
h2 { font-size: 1.1rem }
