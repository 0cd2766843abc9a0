.courtyard {
  --figure-width: 7.2rem;
  position: relative;
  display: grid;
  flex: 1 0 auto;
  grid-template: "left gate right" / 30rem minmax(0, 19rem) 30rem;
  justify-content: center;
  align-items: end;
  min-height: 24rem;
  padding-bottom: 0.7rem;
  overflow: clip;
  background: var(--sand);
}

/* The scenery runs on past its viewBox, to fill a window of any shape. */
.backdrop {
  position: absolute;
  bottom: 0;
  left: 50%;
  width: 80rem;
  max-width: none;
  overflow: visible;
  translate: -50%;
}

.gateway {
  position: relative;
  display: flex;
  grid-area: gate;
  justify-content: center;
  align-items: end;
  margin-bottom: 1.4rem;
}

.newcomer, .sitter {
  position: relative;
  display: flex;
  flex-direction: column;
  align-items: center;
  min-width: 0;
}

.newcomer { flex: 0 1 7.1rem }
.serve { display: grid; justify-items: center; gap: 0; cursor: pointer }
.handle { cursor: pointer }

/* Five or six stand in rows, each beside their tag. */
.gateway.crowded { display: grid; grid-template-columns: repeat(2, auto); gap: 0.8rem 0.2rem }
.crowded .newcomer { flex-direction: row; align-items: end; gap: 0 }

/* There's room for two tags side by side, so of three or four, every other goes above its guest. */
@media /* laptop */ (orientation: landscape) and (width >= 781px) and (height >= 550px) {
  .gateway:has(.newcomer:nth-child(3)) .newcomer { flex-basis: 5.9rem }

  .gateway:has(.newcomer:nth-child(4):last-child) .newcomer {
    --figure-width: 5.8rem;
    flex-basis: 4rem;
  }

  .gateway:not(.crowded):has(.newcomer:nth-child(3)) .newcomer:nth-child(even) {
    flex-direction: column-reverse;
    gap: 0.6rem;
    margin-bottom: 3.6rem;
  }

  /* The figures overlap, and a press belongs to the nearest. */
  .handle { display: flex; justify-content: center; width: 100% }
  .handle > :global(svg) { flex: none; pointer-events: none }

  .gateway.crowded { --figure-width: 3.3rem }
  .crowded .handle { width: 2.5rem }
}

.bench { position: relative; display: grid; grid-template-columns: repeat(4, minmax(0, 1fr)) }

.bench::before {
  content: "";
  position: absolute;
  inset: auto 0.4rem 4rem;
  height: calc(var(--figure-width) * 0.46);
  border-top: calc(var(--figure-width) * 0.13) solid #71452b;
  border-radius: 0.3rem 0.3rem 0 0;
  background: linear-gradient(90deg, #0000 3%, #4f2f1f 0 5.5%, #0000 0 48.75%, #4f2f1f 0 51.25%, #0000 0 94.5%, #4f2f1f 0 97%, #0000 0);
}

.seat {
  position: relative;
  display: grid;
  align-items: end;
  height: calc(var(--figure-width) * 1.7 + 6.9rem);
}

.conversation {
  position: absolute;
  z-index: 1;
  bottom: calc(var(--figure-width) * 1.15 + 3.7rem);
  left: 100%;
  display: grid;
  place-items: center;
  width: 2.4em;
  height: 2.4em;
  translate: -50%;
  pointer-events: none;
  animation: appear 0.4s;
}

.ring { position: absolute; z-index: -1; inset: 0; rotate: -90deg }
.progress { fill: none; stroke: #e2477a; stroke-width: 4; transition: stroke-dasharray 1s }
.heart { position: absolute; top: -1.1em; color: var(--paper); animation: appear 0.6s }
.heart :global(svg) { width: 1.4em; height: 1.4em; fill: #e2477a }

/* This lies across the lap of anyone who's in the seat, just above their tag. */
.kept {
  position: absolute;
  bottom: 3.9rem;
  left: 50%;
  padding: 0.15em 0.4em;
  border-radius: 0.4em;
  color: var(--paper);
  background: var(--indigo);
  box-shadow: 0 0 0 1px var(--paper);
  font-size: 0.9rem;
  line-height: 1.2;
  white-space: nowrap;
  translate: -50%;
  pointer-events: none;
}

.seat-choice {
  position: absolute;
  z-index: 2;
  inset: -0.6rem 0.15rem -0.25rem;
  display: flex;
  justify-content: center;
  align-items: end;
  border: 0.15rem dashed var(--paper);
  border-radius: 0.9rem;
  background: #fff2;
  cursor: pointer;
}

.seat-choice:hover { background: #fff5 }
.seat-choice.sociable { border: 0.2rem solid var(--gold) }

/* This lies across anyone who's in the seat, below their bubble and above a kept seat's mark. */
.forecast {
  display: grid;
  justify-items: center;
  min-width: 80%;
  margin-bottom: 5.6rem;
  padding: 0.2rem;
  border-radius: 0.6rem;
  background: var(--paper);
  font-size: 0.9rem;
  line-height: 1.25;
}

.sociable .forecast { background: var(--gold) }
.topics { display: flex; gap: 0.15em; align-items: center; height: 1.5em }

@media /* stacked */ (orientation: portrait), (width < 781px), (height < 550px) {
  .courtyard {
    --figure-width: 3.8rem;

    /* The top of the gate's row is kept clear for news. */
    grid-template: "gate" minmax(10.8rem, 1fr) "left" "right" / minmax(0, 34rem);
    padding-bottom: 0.4rem;
  }

  .backdrop { bottom: 23.6rem; width: 32rem }
  .gateway { --figure-width: 2.1rem; margin-bottom: 0.2rem }
  .gateway.crowded { grid-template-columns: repeat(3, auto); gap: 0.15rem 0.4rem }
  .newcomer { flex-direction: column-reverse; gap: 0.3rem }
  .seat { height: calc(var(--figure-width) * 1.7 + 6.1rem) }
  .conversation { font-size: 0.9rem }
  .seat-choice { inset-block: 0.1rem -0.1rem }
  .forecast { margin-bottom: 5.4rem }
}

@media /* short */ (width < 781px) and (height < 780px), (height < 550px) {
  .courtyard {
    --figure-width: 2.7rem;
    grid-template-rows: minmax(9.9rem, 1fr) auto auto;
    padding-bottom: 0.2rem;
  }

  .backdrop { bottom: 18.9rem; width: 26rem }
  .gateway { --figure-width: 1.9rem; margin-bottom: 0 }
  .newcomer { flex-basis: 7.5rem }
  .bench::before { bottom: 3.5rem }
  .seat { height: calc(var(--figure-width) * 1.7 + 5.7rem) }
  .serve { width: 100% }
  .kept { bottom: 3.35rem; padding: 0 0.25em; font-size: 1rem }
  .forecast { margin-bottom: 4.65rem; padding-block: 0.1rem }
}

@media /* sideways */ (width >= 630px) and (height < 550px) {
  .courtyard { grid-area: courtyard }
}
