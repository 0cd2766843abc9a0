.tray {
  --glass-height: 5.8rem;
  grid-area: tray;
  position: relative;
  display: grid;
  grid-template-columns: repeat(4, minmax(0, 1fr));
  padding-inline: 1rem;
}

.tray::before {
  content: "";
  position: absolute;
  inset: calc(var(--glass-height) * 0.62) 0 auto;
  height: calc(var(--glass-height) * 0.52);
  border: 0.2rem solid #e8ebf2;
  border-radius: 50%;
  background: linear-gradient(100deg, #8d94a8, #cfd4df 45%, #9aa1b4);
  box-shadow: 0 0.25rem 0 #666d84;
}

.glass {
  position: relative;
  display: grid;
  justify-items: center;
  gap: calc(var(--glass-height) * 0.23);
  width: 100%;
  color: var(--paper);
  cursor: pointer;
}

.glass.idle { cursor: default }
.glass.idle b { font-weight: normal; opacity: 0.8 }
svg { width: auto; height: var(--glass-height); overflow: visible; transition: translate 0.15s }
.glass:not(.idle):hover svg { translate: 0 -0.2rem }
.glass.picked svg { translate: 0 -0.6rem; filter: drop-shadow(0 0 0.4rem var(--gold)) }

.caption {
  position: relative;
  display: grid;
  align-content: start;
  justify-items: center;
  height: 3.2em;
  font-size: 0.9rem;
  line-height: 1.15;
  text-align: center;
}

.caption small { max-width: 6em; color: color-mix(in srgb, currentcolor 85%, transparent) }

/* This lies on the tray's rim, so that a stewed glass takes no more room than a good one. */
.stewed {
  position: absolute;
  bottom: 100%;
  left: 50%;
  padding-inline: 0.45em;
  border-radius: 0.6em;
  color: var(--alarm);
  background: var(--paper);
  font-size: 0.9rem;
  font-weight: bold;
  line-height: 1.1;
  translate: -50%;
}

.used b { padding: 0.45em 0.9em; border-radius: 0.6rem; color: var(--ink); background: var(--gold) }

/* These cover no words, and no control that the second half of a double click could land on. */
.ways-to-empty {
  position: absolute;
  z-index: 1;
  inset: auto auto calc(100% + 0.2rem) 50%;
  display: flex;
  gap: 0.8rem;
  height: 1.7rem;
  translate: -50%;
}

.ways-to-empty button { height: auto; min-height: 0; white-space: nowrap }
.ways-to-empty .refused { border: 1px dashed; color: #b9bdd3; background: var(--indigo) }

@media /* stacked */ (orientation: portrait), (width < 781px), (height < 550px) {
  .tray { --glass-height: 3.1rem }
  .caption { height: 2.2em }
  .caption small { max-width: none; font-size: 0.68rem; white-space: nowrap }

  /* They stand in front of the stove. */
  .ways-to-empty { inset: calc(100% + 0.6rem) auto auto 50%; height: 2.8rem }
  .ways-to-empty button { font-size: 1rem }
}

@media /* short */ (width < 781px) and (height < 780px), (height < 550px) {
  .tray { --glass-height: 2.4rem; padding: 0 0 0.3rem }
  .tray::before { content: none }

  /* The caption's first line goes above the glass, and the rest beside it. */
  .glass { display: flex; flex-wrap: wrap; justify-content: center; align-items: center; gap: 0.1rem 0 }
  .caption { display: contents }
  .caption b { order: -1; width: 100%; font-size: 1rem }
  .caption small { width: 4.8rem; font-size: 0.88rem; line-height: 1.1; white-space: normal }
  .used b { margin-inline: 1rem; padding: 0 }
  svg { margin-inline: -0.3rem }
  .glass.picked svg { translate: none }

  /* A third line just fits beside the glass. */
  .caption small:has(.stewed) { margin-block: -0.05rem -0.2rem; line-height: 1 }
  .stewed { all: unset; display: block; color: #ffb3a1; font-weight: bold }
}

/* With no stove, they share the advice's row. See mat.css. */
@media /* stoveless */ (width < 781px) and (height >= 550px) and (height < 780px),
  (width < 630px) and (height < 550px) {
  .ways-to-empty { inset: auto 0 calc(100% + 0.2rem) auto; gap: 0.3rem; height: 2.6rem; translate: none }
  .ways-to-empty button { width: 4.2rem; padding: 0; line-height: 1; white-space: normal }
}
