header {
  display: flex;
  align-items: center;
  gap: 0 2rem;
  min-height: 3rem;
  padding: 0 1rem;
  color: var(--paper);
}

p :global(svg), li :global(svg) { color: var(--gold) }
h1 { margin: 0; color: var(--gold); font-size: 1.4rem; letter-spacing: 0 }
p, li { display: flex; align-items: center; gap: 0.4em; margin: 0; white-space: nowrap }
b { font-size: 1.2rem; font-variant-numeric: tabular-nums }
.aside { opacity: 0.75; font-size: 0.9rem }
.tally { display: flex; gap: 1.5em; margin: 0 0 0 auto; padding: 0 }
.controls { display: flex; gap: 0.4rem }

@media (orientation: portrait), (max-width: 780px), (max-height: 549px) {
  header { flex-wrap: wrap; gap: 0 0.8rem; padding: 0 0.6rem 0.1rem }
  h1 { margin-right: auto; font-size: 1.25rem }
  .aside { display: none }
  .controls { align-items: center; height: 2.5rem }
  .tally { order: 1; justify-content: space-between; gap: 0; width: 100%; font-size: 0.9rem }
  li { line-height: 1.3 }
}

@media (min-width: 630px) and (max-height: 549px) {
  .wide-only { display: none }
}
