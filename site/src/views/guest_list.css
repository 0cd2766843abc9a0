.guest-list {
  display: flex;
  flex-direction: column;
  gap: 0.6rem;
  width: min(62rem, 96vw);
  max-width: none;
  max-height: 94dvh;
  color: var(--ink);
  background: var(--paper);
}

header { display: flex; flex-flow: row; align-items: center; gap: 0.6rem }
h2 { margin: 0 auto 0 0; font: bold 1.8rem var(--font-heading) }
.latecomers { min-height: 0; overflow-y: auto }
.loves, .badges { display: inline-flex; align-items: center; gap: 0.4em }
.badges { gap: 0.1em }
.buttons { display: inline-flex; gap: 0.3rem }
.buttons button { position: relative; font-size: 1rem }
.buttons .keeping { color: var(--paper); background: var(--indigo) }
