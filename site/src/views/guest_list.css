.guest-list {
  display: flex;
  flex-direction: column;
  gap: 0.6rem;
  width: min(64rem, 97vw);
  max-width: none;
  max-height: 94dvh;
  padding: 1rem;
  color: var(--ink);
  background: var(--paper);
}

.guest-list > * { margin-block: 0 }
header { display: flex; flex-flow: row; align-items: center; gap: 0.6rem }
h2 { margin: 0 auto 0 0; font: bold 1.6rem var(--font-heading) }
p { margin: 0; line-height: 1.3 }
.nephew { font-weight: bold }
.note.refusal { color: var(--alarm) }

.latecomers { min-height: 0; overflow-y: auto }
.loves, .badges { display: inline-flex; align-items: center; gap: 0.4em }
.badges { gap: 0.1em }
.buttons { display: inline-flex; gap: 0.3rem }

.buttons button {
  position: relative;
  padding-inline: 0.6rem;
  border: 1px solid var(--faint-ink);
  background: white;
  font-size: 1rem;
}

.buttons .keeping { color: var(--paper); background: var(--indigo) }
.buttons .refused { border-style: dashed; color: var(--faint-ink); background: none; opacity: 0.7 }

@media /* cards */ (max-width: 640px) {
  /* The buttons mustn't move under a finger when this goes from two lines to one. */
  .note { min-height: 2.6em }

  /* The table makes cards only below about 49rem, and a scroll bar can take up to two of those. */
  @container (width < 47rem) {
    /* Each guest's card has three lines: when they come, their topics, and the buttons. */
    .latecomers :global(tbody tr) { align-items: center; gap: 0.3rem 0.7rem }

    .latecomers :global(tbody td) {
      display: flex;
      flex: none;
      align-items: center;
      gap: 0.3em;
      width: auto;
      margin: 0;
      padding: 0;
      font-size: 1rem;
    }

    .latecomers :global(tbody tr::before), .latecomers :global(tbody tr::after) { content: none }

    .latecomers :global(tbody td::before) {
      position: static;
      width: auto;
      margin: 0;
      font-size: 0.9rem;
    }

    .latecomers :global(td:first-child) { flex: 1 }
    .latecomers :global(td.topics-cell) { order: 1; width: 100% }
    .latecomers :global(td.seat-cell) { order: 2; margin-right: auto }
    .latecomers :global(td:last-child) { order: 3 }
    .latecomers :global(td:is(.topics-cell, .seat-cell)::before) { content: none }
  }
}
