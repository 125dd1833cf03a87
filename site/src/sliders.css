/* The sliders stay in reach, whichever drawing is on the screen. If the bar gets any taller, raise
   --sliders-height in style.css to cover it. */
section {
  position: sticky;
  bottom: 0;
  z-index: 1;
  display: grid;

  /* Sweeping has the longest words, and takes what they need from any room that the others can spare. */
  grid-template-columns: minmax(26%, max-content) 0.8fr 1.3fr auto;
  gap: 0.4rem clamp(1.2rem, 3vw, 3rem);
  align-items: center;
  padding: 0.8rem var(--margin);
  border-top: 1px solid var(--hairline);
  background: var(--slate);
}

/* A name never gives way. A setting can wrap, but its room is never narrower than a word. */
.slider { display: grid; grid-template-columns: max-content 1fr; column-gap: 0.5rem; align-items: center; align-self: start }

label { display: flex; gap: 0.45rem; align-items: center; color: var(--ivory); font-weight: 500 }
.setting { color: var(--saffron); text-align: end; font-variant-numeric: tabular-nums }
input { grid-column: 1 / -1; width: 100%; min-width: 0; height: 1.75rem; margin: 0; cursor: pointer }
.play { width: 6.5rem; height: 2.75rem; border-radius: 2rem }

/* A narrower hint would take a third line, and the sliders would cover more of the page. */
small { grid-column: 1 / -1; min-width: 9.5rem; color: var(--mist); font-size: 0.78rem }

@media (max-width: 60rem) {
  section { column-gap: 1.2rem }
}

@media (max-width: 48rem) {
  section { grid-template-columns: 1fr minmax(min-content, max(0px, 40vw - 8rem)) 5.75rem; gap: 0.1rem min(1rem, 4vw); padding-block: 0.5rem; font-size: 0.8rem }
  label { font-size: inherit }
  small, label :global(svg) { display: none }
  .slider:not(:first-child) { grid-column: span 2 }
  .play { width: 100% }
}
