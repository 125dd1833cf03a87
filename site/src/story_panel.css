.story { display: flex; flex-wrap: wrap; gap: 0.4rem 1rem; align-items: center; color: var(--mist) }
.story p { flex: 1 1 17rem; align-items: center }

.controls { display: flex; flex-wrap: wrap; gap: 0.4rem; align-items: center }
