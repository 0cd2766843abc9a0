@import "stet/look";
@import "./layouts.css";

@palette { color: #b8432a; gray: warm }

:root {
  --ink: #35201a;
  --faint-ink: #75574a;
  --paper: #fff7e6;
  --indigo: #232a55;
  --gold: #ffc93c;
  --mint: #2c7a4b;
  --alarm: #c22f1e;
  --sand: #ecca94;
  --font-heading: "Iowan Old Style", "Palatino Linotype", Palatino, Georgia, serif;
  --font-size: 1rem;
  --radius: 0.6rem;

  color-scheme: light;
}

html, main { color: var(--ink); background: var(--indigo) }

@keyframes appear { from { opacity: 0; scale: 0.85 } }
@keyframes nod { from { rotate: -2.5deg } to { rotate: 2.5deg } }
@keyframes sip { 40%, 60% { transform: translate(-8px, -11px) } }

@media (prefers-reduced-motion: no-preference) {
  .head { transform-origin: 0 20px; animation: nod 2.2s ease-in-out infinite alternate }
  .raised-arm { animation: sip 3.4s ease-in-out infinite }
}
