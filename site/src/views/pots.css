.pot {
  position: relative;
  display: grid;
  grid-template: "name name" "condition condition" 1fr "step others" / 1fr auto;
  gap: 0.2rem 0.4rem;
  padding: 0.7rem 0.7rem 0.6rem;
  border-radius: 0.8rem;
  background: var(--paper);
}

.meter {
  position: absolute;
  top: 0.2rem;
  height: 0.35rem;
  border-radius: 1rem;
  scale: 0.92 1;
  left: 4%;
  transform-origin: left;
  transition: width 0.6s;
}

h2 {
  display: flex;
  grid-area: name;
  justify-content: space-between;
  align-items: center;
  margin: 0;
  font-size: 1.2rem;
  line-height: 1.1;
}

.leaves { display: flex; color: #1c5a35; font-size: 0.9em }
.leaves :global(svg) { fill: #6cbb6a }
.leaves :global(.spent) { fill: none; color: #c4b49c }

.condition {
  grid-area: condition;
  min-height: 2.5em;
  margin: 0;
  font-size: 0.9rem;
  line-height: 1.25;
}

.step {
  grid-area: step;
  height: auto;
  min-height: 3rem;
  padding: 0 0.3rem;
  border: 0;
  color: var(--paper);
  background: var(--indigo);
  font-size: 0.92rem;
  font-weight: bold;
  line-height: 1.1;
  white-space: normal;
  touch-action: none;
}

.step.urgent { color: var(--ink); background: var(--gold) }
.step.waiting { color: var(--faint-ink); background: #efe2c8; cursor: default }
.other-steps { display: grid; grid-area: others }
.other-steps button { height: auto; min-height: 1.5rem; padding: 0 0.3rem; font-size: 0.8rem }

@media /* stacked */ (orientation: portrait), (width < 781px), (height < 550px) {
  .pot {
    grid-template: "name" "condition" 1fr "step" "others" / minmax(0, 1fr);
    padding: 0.7rem 0.4rem 0.1rem;
  }

  h2 { font-size: 1rem }
  .condition { min-height: 3.45em; font-size: 0.85rem; line-height: 1.15 }
  .other-steps { display: flex; justify-content: space-between }
  .other-steps button { min-height: 2rem; padding: 0 0.1rem }
}

@media /* short */ (width < 781px) and (height < 780px), (height < 550px) {
  .pot { gap: 0.1rem; padding: 0.6rem 0.3rem 0 }
  .condition { font-size: 0.92rem }
  .step { min-height: 2.8rem; font-size: 1rem }
  .other-steps button { font-size: 0.88rem }
}
