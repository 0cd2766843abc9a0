header {
  display: flex;
  align-items: center;
  gap: 0 1.2rem;
  min-height: 3rem;
  padding: 0 1rem;
  color: var(--paper);
}

p :global(svg), li :global(svg) { color: var(--gold) }
h1 { margin: 0; color: var(--gold); font-size: 1.4rem; letter-spacing: 0 }
p, li { display: flex; align-items: center; gap: 0.4em; margin: 0; white-space: nowrap }
b { font-size: 1.2rem; font-variant-numeric: tabular-nums }
header > p { min-width: 0 }
.aside { overflow: hidden; opacity: 0.75; font-size: 0.9rem }
.to-come { margin-left: auto; font-variant-numeric: tabular-nums }
.tally { display: flex; gap: 1.2rem; margin: 0; padding: 0 }
.controls { display: flex; gap: 0.4rem }

@media /* stacked */ (orientation: portrait), (width < 781px), (height < 550px) {
  header { flex-wrap: wrap; gap: 0 0.8rem; padding: 0 0.6rem 0.15rem }
  h1 { margin-right: auto; font-size: 1.25rem }
  .aside { display: none }
  .controls { align-items: center; height: 2.5rem }

  .to-come {
    order: 1;
    flex: 1 0 55%;
    height: 2.1rem;
    min-height: 0;
    margin: 0;
    padding: 0;
    font-size: 1rem;
  }

  .tally { order: 1; flex-direction: column; gap: 0; font-size: 0.9rem }
  li { line-height: 1.15 }
}

@media /* sideways */ (width >= 630px) and (height < 550px) {
  .wide-only { display: none }
}
