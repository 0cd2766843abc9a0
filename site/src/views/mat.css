/* A woven mat, with a striped hem along its far edge. */
.mat {
  position: relative;
  display: grid;
  grid-template: "hearth hint" 1fr "hearth tray" / minmax(0, 49rem) minmax(0, 27rem);
  justify-content: center;
  align-items: end;
  gap: 0.5rem 1.5rem;
  padding: 0.6rem 1rem 0.7rem;
  background:
    repeating-linear-gradient(90deg, var(--gold) 0 1rem, #c9432f 0 2rem, var(--paper) 0 2.4rem, #2a9d62 0 3.4rem) top / 100% 0.4rem no-repeat,
    repeating-conic-gradient(from 45deg, #283062 0 25%, var(--indigo) 0 50%) 0 0 / 2rem 2rem;
}

.hearth { grid-area: hearth }
.mat > :global([inert]) { opacity: 0.5 }

/* On a phone, the close-up of a pour is fixed to this, and not to the window. */
.pots {
  display: grid;
  grid-template-columns: repeat(3, minmax(0, 1fr));
  gap: 0.6rem;
  contain: layout;
}

@media /* stacked */ (orientation: portrait), (width < 781px), (height < 550px) {
  .mat { grid-template: "hint" "tray" "hearth" / minmax(0, 34rem); gap: 0; padding: 0.4rem }
  .pots { gap: 0.3rem }
}

@media /* short */ (width < 781px) and (height < 780px), (height < 550px) {
  .mat { padding: 0.4rem 0.3rem 0.3rem }
}

/* With no stove, the ways to empty a glass share the advice's row, which is kept even without it. */
@media /* stoveless */ (width < 781px) and (height >= 550px) and (height < 780px),
  (width < 630px) and (height < 550px) {
  .mat { grid-template-rows: minmax(3rem, auto) auto auto }
  .mat:has(:global(.ways-to-empty)) > :global(.hint) { margin-right: 9rem }
}
