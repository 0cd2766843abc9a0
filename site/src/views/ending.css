.ending {
  display: grid;
  grid-template-columns: minmax(0, 77rem);
  place-content: center;
  gap: 1rem;
  min-height: 100dvh;
  padding: 1rem;
  color: var(--paper);
}

header {
  display: flex;
  flex-wrap: wrap;
  justify-content: space-between;
  align-items: center;
  gap: 0.8rem;
}

h1 { margin: 0; color: var(--gold); font-size: 2.2rem; outline: none }

.frame {
  border: 0.5rem solid var(--paper);
  border-bottom: 0;
  border-radius: 0.5rem;
  box-shadow: 0 0.5rem 2rem #0008;
  animation: appear 0.8s;
}

.frame :global(#portrait) { display: block; width: 100%; height: auto }
.story { display: flex; flex-wrap: wrap; gap: 1rem 2.5rem }
section { flex: 1 1 13rem }
#friends { flex: 3 1 26rem }
h2 { margin: 0 0 0.3rem; color: var(--gold); font: bold 1.25rem var(--font-heading) }
p, ul { margin: 0; padding: 0 }
ul { display: grid; grid-template-columns: repeat(auto-fill, minmax(12rem, 1fr)); gap: 0.2rem }
li { display: flex; align-items: center; gap: 0.4em; margin: 0; font-size: 0.95rem }

/* On a small picture, the zoom buttons would cover the last few names. */
@media /* narrow */ (orientation: portrait), (width < 781px) {
  .frame :global(:has(> button)) { top: 0.3rem; bottom: auto }
}
