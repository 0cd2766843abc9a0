.pause { width: min(78rem, 96vw); max-width: none; color: var(--ink); background: var(--paper) }
header { display: flex; flex-flow: row wrap; align-items: center; gap: 0.6rem }
h2 { margin: 0 auto 0 0; font: bold 1.8rem var(--font-heading) }
h3 { margin: 0; font: bold 1.3rem var(--font-heading) }

.settings {
  display: flex;
  flex-wrap: wrap;
  align-items: center;
  gap: 0.8rem 2rem;
  padding-block: 0.8rem;
  border-block: 1px solid #35201a22;
}

.help, .keys {
  display: grid;
  grid-template-columns: repeat(auto-fit, minmax(18rem, 1fr));
  gap: 1rem 2rem;
}

.chapter { margin: 0 0 0.5rem; padding: 0 }
.chapter h3 { display: none }

p { margin: 0.5rem 0 0; font-size: 0.97rem; line-height: 1.4 }

.legend {
  display: grid;
  grid-template-columns: repeat(3, 1fr);
  gap: 0.2rem;
  min-height: 3rem;
  margin: 0.5rem 0 0;
  padding: 0;
  font-size: 0.9rem;
}

li { display: flex; align-items: center; gap: 0.4em; margin: 0 }
li > svg { width: 2rem }

.keys { row-gap: 0; font-size: 0.9rem }

/* The tabs mustn't move as the chapter changes. */
@media /* small */ (width < 781px), (height < 550px) {
  .pause { margin-top: 0.6rem; padding: 1rem }
}

@media (hover: none) {
  .keys { display: none }
}
