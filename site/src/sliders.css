/* The sliders stay in reach, whichever drawing is on the screen. */
section {
  position: sticky;
  bottom: 0;
  z-index: 1;
  display: grid;
  grid-template-columns: minmax(12.5rem, 1fr) minmax(9.5rem, 0.8fr) 1.3fr auto;
  gap: 0.4rem clamp(1.2rem, 3vw, 3rem);
  align-items: center;
  padding: 0.8rem var(--margin);
  border-top: 1px solid var(--hairline);
  background: var(--slate);
}

.slider { display: grid; grid-template-columns: auto 1fr; column-gap: 0.5rem; align-items: center; align-self: start }
label { display: flex; gap: 0.45rem; align-items: center; color: var(--ivory); font-weight: 500 }
.setting { color: var(--saffron); text-align: end; white-space: nowrap; font-variant-numeric: tabular-nums }
small { grid-column: 1 / -1; color: var(--mist); font-size: 0.78rem }
input { grid-column: 1 / -1; width: 100%; min-width: 0; height: 1.75rem; margin: 0; cursor: pointer }
.play { width: 6.5rem; height: 2.75rem; border-radius: 2rem }

@media (max-width: 48rem) {
  section { grid-template-columns: 1fr max(0px, 40vw - 8rem) 5.75rem; gap: 0.1rem 1rem; padding-block: 0.5rem; font-size: 0.8rem }
  label { font-size: inherit }
  small, label :global(svg) { display: none }
  .slider:not(:first-child) { grid-column: span 2 }
  .play { width: 100% }
}
