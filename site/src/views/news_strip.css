/* The news goes in the sky, and never takes a click that was meant for the courtyard. */
.news { inset: 3.4rem 0.6rem auto 0.6rem; width: auto; pointer-events: none }
.news:popover-open { display: flex; flex-direction: row-reverse; align-items: start; gap: 0.6rem }
.piece { flex: 0 1 25rem; margin: 0; pointer-events: none }
.piece button { pointer-events: auto }

/* The pause, the list and the other screens have their buttons where the sky was. */
:global(main:not(.playing)) .piece { display: none }

/* There's room for only one piece, between the top bar and the gate. */
@media /* stacked */ (orientation: portrait), (width < 781px), (height < 550px) {
  .news { inset: 4.8rem 0.3rem auto 0.3rem }
  .piece { flex: 1; height: 2.8rem; padding-block: 0; font-size: 1rem; line-height: 1.15 }
  .piece:not(.foremost) { display: none }
}

@media /* sideways */ (width >= 630px) and (height < 550px) {
  .news { inset: 0.3rem 30.3rem auto 0.3rem }
}
