/* This is fixed to the row of pots, and stands in front of the stove, clear of everyone's tags. */
.close-up {
  position: fixed;
  z-index: 3;
  inset: auto 0 calc(100% + 0.4rem);
  display: flex;
  align-items: center;
  gap: 0 1rem;
  max-width: 34rem;
  height: 8.4rem;
  margin-inline: auto;
  padding-left: 1rem;
  overflow: clip;
  border-radius: 1rem;
  background: var(--paper);
  box-shadow: 0 0.3rem 1.5rem #0007;
  text-align: center;
  pointer-events: none;
  animation: appear 0.12s;
}

.close-up.perfect { box-shadow: 0 0 0 0.3rem var(--gold), 0 0 2rem var(--gold) }
.picture { order: 1; flex: none; width: auto; height: 100% }
.flat-scale { flex: 1; min-width: 0; height: 2.6rem }
b { width: 6.5rem }

@media (orientation: portrait), (max-width: 780px), (max-height: 549px) {
  .close-up { bottom: calc(100% + 0.2rem); gap: 0; height: 4.8rem }
}

/* A short screen has no room for the picture, so the scale lies across the pots' names. */
@media (max-width: 780px) and (max-height: 779px), (max-height: 549px) {
  .close-up {
    inset: 0 0 auto;
    height: 1.75rem;
    padding-left: 0.5rem;
    border-radius: 0.8rem 0.8rem 0.3rem 0.3rem;
  }

  .close-up.perfect { background: #ffe9a3; box-shadow: inset 0 0 0 0.15rem var(--gold) }
  .picture { display: none }
  .flat-scale { height: 1.5rem }
}
