@import "stet/look";

@palette { color: #b8432a; gray: warm }

:root {
  --ink: #35201a;
  --faint-ink: #75574a;
  --paper: #fff7e6;
  --indigo: #232a55;
  --gold: #ffc93c;
  --mint: #2c7a4b;
  --alarm: #c22f1e;
  --sand: #ecca94;
  --font-heading: "Iowan Old Style", "Palatino Linotype", Palatino, Georgia, serif;
  --font-size: 1rem;
  --radius: 0.6rem;

  color-scheme: light;

  /* The game is laid out on 80 by 50 rem, so this makes it fit the window. */
  font-size: clamp(11px, min(1.25vw, 2vh), 24px);
}

html, main { color: var(--ink); background: var(--indigo) }

.game { display: flex; flex-direction: column; min-height: 100dvh; user-select: none }

/* Toasts go in the sky, and never take a click that was meant for the courtyard. */
.toasts { inset: 3.4rem 0.6rem auto 0.6rem; width: auto; pointer-events: none }
.toasts:popover-open { display: flex; flex-direction: row-reverse; align-items: start; gap: 0.6rem }
.toast { flex: 0 1 25rem; margin: 0; pointer-events: none }
.toast button { pointer-events: auto }

/* The pause, the list and the other screens have their buttons where the sky was. */
main:not(.playing) .toast { display: none }

@keyframes appear { from { opacity: 0; scale: 0.85 } }
@keyframes nod { from { rotate: -2.5deg } to { rotate: 2.5deg } }
@keyframes sip { 40%, 60% { transform: translate(-8px, -11px) } }

@media (prefers-reduced-motion: no-preference) {
  .head { transform-origin: 0 20px; animation: nod 2.2s ease-in-out infinite alternate }
  .raised-arm { animation: sip 3.4s ease-in-out infinite }
}

/* A scaled display has sizes between whole pixels, so layouts meet at one length, as < and >=. */
@media (orientation: portrait), (width < 781px) {
  /* On a phone the benches are stacked, and the game is laid out on 30 by 68 rem. */
  :root { font-size: clamp(10.5px, min(3.33vw, 1.47svh), 24px) }
}

@media (orientation: portrait), (width < 781px), (height < 550px) {
  /* There's room for only one toast, between the top bar and the gate. */
  .toasts { inset: 4.8rem 0.3rem auto 0.3rem }
  .toast { flex: 1; height: 2.8rem; padding-block: 0; font-size: 1rem; line-height: 1.15 }
  .toast:not(.foremost) { display: none }
}

/* On a short screen the drawings give way to the words, and the game is laid out on 30 by 53 rem. */
@media (width < 781px) and (height < 780px), (height < 550px) {
  :root:has(.game) { font-size: clamp(10.5px, min(3.334vw, 1.875svh), 24px) }
}

/* Held sideways, the courtyard goes beside the mat, on 60 by 32 rem. */
@media (width >= 630px) and (height < 550px) {
  :root:has(.game) { font-size: clamp(10.5px, min(1.66vw, 3.125svh), 24px) }
  .game { display: grid; grid-template: "courtyard bar" "courtyard mat" 1fr / 1fr 30rem }
  .toasts { inset: 0.3rem 30.3rem auto 0.3rem }
}
