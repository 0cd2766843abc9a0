.hint {
  grid-area: hint;
  margin-top: 0.1rem;
  align-self: start;
  padding: 0.45rem 0.9rem 0.55rem;
  border-radius: 0.8rem;
  color: var(--paper);
  background: #161b3d;
}

h2 {
  margin: 0 0 0.15rem;
  color: var(--gold);
  font: italic 1rem var(--font-heading);
  letter-spacing: 0;
}

p { min-height: 2.6em; margin: 0; font-size: 1.05rem; line-height: 1.3 }
.prompt { display: flex; justify-content: space-between; align-items: center; gap: 0.6rem }
.prompt button { flex: none; height: 2.3rem; min-height: 0; font-size: 1rem }

@media /* stacked */ (orientation: portrait), (width < 781px), (height < 550px) {
  .hint { margin-block: 0.3rem; padding: 0.2rem 0.6rem }
  h2 { display: none }
  p { align-content: center; font-size: 0.95rem; text-align: center }
}

@media /* short */ (width < 781px) and (height < 780px), (height < 550px) {
  .hint { margin-block: 0.2rem; padding-block: 0.1rem }
  p { min-height: 2.4em; font-size: 1rem; line-height: 1.2 }
}
