.close-up {
  z-index: 3;
  display: flex;
  align-items: center;
  overflow: clip;
  border-radius: 1rem;
  background: var(--paper);
  text-align: center;
  pointer-events: none;
}

.picture { flex: none; width: auto; height: 100% }

/* This stands on its own pot's button, and reaches up to the hem of the mat. */
@media /* laptop */ (orientation: landscape) and (width >= 781px) and (height >= 550px) {
  .close-up {
    position: absolute;
    grid-area: step;
    inset: auto auto calc(100% + 0.15rem) -0.1rem;
    height: 13.8rem;
    padding-left: 0.5rem;
    outline: 0.15rem solid var(--faint-ink);
    outline-offset: -0.15rem;
  }

  .close-up.perfect { outline: 0.35rem solid var(--gold); outline-offset: -0.35rem }
  .flat-scale { display: none }
  b { position: absolute; inset: auto 0.5rem 0.4rem auto; width: 3rem; line-height: 1.05 }
}

/* This is fixed to the row of pots, and stands in front of the stove, clear of everyone's tags. */
@media /* stacked */ (orientation: portrait), (width < 781px), (height < 550px) {
  .close-up {
    position: fixed;
    inset: auto 0 calc(100% + 0.2rem);
    height: 4.8rem;
    padding-left: 1rem;
    box-shadow: 0 0.3rem 1.5rem #0007;
    animation: appear 0.12s;
  }

  .close-up.perfect { box-shadow: 0 0 0 0.3rem var(--gold), 0 0 2rem var(--gold) }
  .picture { order: 1 }
  .flat-scale { flex: 1; min-width: 0; height: 2.6rem }
  b { width: 6.5rem }
}

/* A short screen has no room for the picture, so the scale lies across the pots' names. */
@media /* short */ (width < 781px) and (height < 780px), (height < 550px) {
  .close-up {
    inset: 0 0 auto;
    height: 1.75rem;
    padding-left: 0.5rem;
    border-radius: 0.8rem 0.8rem 0.3rem 0.3rem;
  }

  .close-up.perfect { background: #ffe9a3; box-shadow: inset 0 0 0 0.15rem var(--gold) }
  .picture { display: none }
  .flat-scale { height: 1.5rem }
}
