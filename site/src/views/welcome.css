.welcome { display: flex; flex-direction: column; min-height: 100dvh }
.cover { flex: 1 0 auto; width: 100%; height: 26rem }

.invitation {
  display: grid;
  gap: 1.5rem;
  width: min(100%, 76rem);
  margin-inline: auto;
  padding: 2rem;
  color: var(--paper);
}

hgroup { display: grid; grid-template-columns: auto 1fr; gap: 0.75rem 3rem; align-items: center }
h1 { margin: 0; color: var(--gold); font-size: 3.6rem; line-height: 1 }
hgroup p { margin: 0; color: inherit; font-size: 1.1rem }

.days { display: grid; grid-template-columns: repeat(auto-fit, minmax(14rem, 1fr)); gap: 1rem }

.day {
  display: grid;
  grid-template-rows: auto 1fr auto;
  gap: 0.3rem;
  padding: 1rem 1.1rem;
  border-radius: 0.9rem;
  color: var(--ink);
  background: var(--paper);
  cursor: pointer;
}

.day b {
  display: flex;
  justify-content: space-between;
  align-items: center;
  font: bold 1.35rem var(--font-heading);
}

.day.suggested { background: var(--gold) }
.day:hover, .day:focus-visible { outline: 0.2rem solid var(--gold); outline-offset: 0.2rem }
.best { color: inherit; font-size: 0.9rem; font-weight: bold; opacity: 0.8 }

@media /* narrow */ (orientation: portrait), (width < 781px) {
  .cover { height: 18rem }
  .invitation { padding: 1.5rem 1.2rem }
  hgroup { grid-template-columns: 1fr }
  h1 { font-size: 3.1rem }
  .days { grid-template-columns: 1fr 1fr; gap: 0.7rem }
}
