.figure {
  display: block;
  width: var(--figure-width);
  max-width: none;
  overflow: visible;
  animation: appear 0.4s;
}

.tag {
  --gauge: var(--mint);
  position: relative;
  display: grid;
  grid-template-columns: auto 1fr;
  align-items: center;
  gap: 0.2em 0;
  width: 7.6em;
  padding: 0.25em 0.4em 0.4em;
  border-radius: 0.6em;
  background: var(--paper);
  box-shadow: 0 0.15em 0 #0002;
  font-size: 0.9rem;
  line-height: 1.2;
}

.tag.picked { outline: 0.25em solid var(--indigo) }
.tag.restless { --gauge: var(--alarm); color: var(--alarm); background: #ffe4d9 }
.tag button { position: absolute; inset: 0; border-radius: inherit; cursor: pointer }
.name { display: flex; grid-column: 1 / -1; justify-content: space-between; align-items: center }
.name :global(svg) { width: 0.9em; height: 0.9em; color: var(--faint-ink) }
.topics { display: flex; gap: 0.1em }
.patience { text-align: end; white-space: nowrap; font-variant-numeric: tabular-nums }

.gauge {
  grid-column: 1 / -1;
  height: 0.28em;
  border-radius: 1em;
  background: var(--gauge);
  transition: width 0.6s;
}

.rounds {
  position: relative;
  display: flex;
  align-items: center;
  gap: 0.25em;
  min-height: 1.7em;
  padding: 0.25em 0.55em;
  border-radius: 0.9em;
  background: var(--paper);
  font-size: 1rem;
}

.rounds::after {
  content: "";
  position: absolute;
  top: 98%;
  left: 40%;
  width: 0.8em;
  height: 0.45em;
  background: inherit;
  clip-path: polygon(0 0, 100% 0, 50% 100%);
}

.rounds.ready { background: var(--gold); box-shadow: 0 0 0 0.15em white, 0 0 1em 0.3em #fff3b0 }
.had { color: var(--mint); stroke-width: 3.5 }
.wanted { width: 1.9em; height: 2.6em }
.later { width: 0.45em; height: 0.45em; margin: 0.15em; border-radius: 50%; background: #35201a44 }

@media (prefers-reduced-motion: no-preference) {
  .rounds.ready { animation: beckon 0.6s ease-in-out infinite alternate }
}

@keyframes beckon { to { translate: 0 -0.25em } }

@media /* stacked */ (orientation: portrait), (width < 781px), (height < 550px) {
  .rounds { font-size: 0.72rem }
}

@media /* short */ (width < 781px) and (height < 780px), (height < 550px) {
  .tag { gap: 0.05em 0; width: 7.2rem; padding: 0.15em 0.3em 0.25em; font-size: 1rem }
  .topics { font-size: 0.85em }
  .gauge { height: 0.2em }
  .rounds { padding-block: 0.1em; font-size: 0.78rem }
}
