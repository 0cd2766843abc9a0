@import "stet/look";
@import "./layouts.css";

@palette { color: #b8432a; gray: warm }

:root {
  --ink: #35201a;
  --faint-ink: #75574a;
  --paper: #fff7e6;
  --indigo: #232a55;
  --gold: #ffc93c;
  --mint: #2c7a4b;
  --alarm: #c22f1e;
  --sand: #ecca94;
  --font-heading: "Iowan Old Style", "Palatino Linotype", Palatino, Georgia, serif;
  --font-size: 1rem;
  --radius: 0.6rem;

  color-scheme: light;
}

html, main { color: var(--ink); background: var(--indigo) }

/* Toasts go in the sky, and never take a click that was meant for the courtyard. */
.toasts { inset: 3.4rem 0.6rem auto 0.6rem; width: auto; pointer-events: none }
.toasts:popover-open { display: flex; flex-direction: row-reverse; align-items: start; gap: 0.6rem }
.toast { flex: 0 1 25rem; margin: 0; pointer-events: none }
.toast button { pointer-events: auto }

/* The pause, the list and the other screens have their buttons where the sky was. */
main:not(.playing) .toast { display: none }

@keyframes appear { from { opacity: 0; scale: 0.85 } }
@keyframes nod { from { rotate: -2.5deg } to { rotate: 2.5deg } }
@keyframes sip { 40%, 60% { transform: translate(-8px, -11px) } }

@media (prefers-reduced-motion: no-preference) {
  .head { transform-origin: 0 20px; animation: nod 2.2s ease-in-out infinite alternate }
  .raised-arm { animation: sip 3.4s ease-in-out infinite }
}

@media /* stacked */ (orientation: portrait), (width < 781px), (height < 550px) {
  /* There's room for only one toast, between the top bar and the gate. */
  .toasts { inset: 4.8rem 0.3rem auto 0.3rem }
  .toast { flex: 1; height: 2.8rem; padding-block: 0; font-size: 1rem; line-height: 1.15 }
  .toast:not(.foremost) { display: none }
}

@media /* sideways */ (width >= 630px) and (height < 550px) {
  .toasts { inset: 0.3rem 30.3rem auto 0.3rem }
}
