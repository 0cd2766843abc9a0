.close-up {
  position: absolute;
  z-index: 3;
  bottom: calc(100% + 0.5rem);
  left: 50%;
  width: min(11rem, 100%);
  padding-bottom: 0.4rem;
  overflow: clip;
  border-radius: 1rem;
  background: var(--paper);
  box-shadow: 0 0.3rem 1.5rem #0007;
  text-align: center;
  translate: -50%;
  pointer-events: none;
  animation: appear 0.12s;
}

.close-up.perfect { box-shadow: 0 0 0 0.3rem var(--gold), 0 0 2rem var(--gold) }
svg { display: block; width: 100% }
.flat-scale { display: none }

/* A short screen has no room for the picture, so the scale lies across the pots' names. */
@media (max-width: 780px) and (max-height: 779px), (max-height: 549px) {
  .close-up {
    position: fixed;
    inset: 0 0 auto;
    display: flex;
    align-items: center;
    width: auto;
    height: 1.75rem;
    padding: 0 0 0 0.5rem;
    border-radius: 0.8rem 0.8rem 0.3rem 0.3rem;
    translate: none;
  }

  .close-up.perfect { background: #ffe9a3; box-shadow: inset 0 0 0 0.15rem var(--gold) }
  .picture { display: none }
  .flat-scale { display: block; flex: 1; min-width: 0; height: 1.5rem }
  b { width: 6.5rem }
}
