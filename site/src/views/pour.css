.close-up {
  position: absolute;
  z-index: 3;
  bottom: calc(100% + 0.5rem);
  left: 50%;
  width: min(11rem, 100%);
  padding-bottom: 0.4rem;
  overflow: clip;
  border-radius: 1rem;
  background: var(--paper);
  box-shadow: 0 0.3rem 1.5rem #0007;
  text-align: center;
  translate: -50%;
  pointer-events: none;
  animation: appear 0.12s;
}

.close-up.perfect { box-shadow: 0 0 0 0.3rem var(--gold), 0 0 2rem var(--gold) }
svg { display: block; width: 100% }
