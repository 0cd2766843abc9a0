.stove { display: block; width: 100%; overflow: visible; pointer-events: none }
.stove :global(.glow) { filter: blur(10px) }

@media (prefers-reduced-motion: no-preference) {
  .teapot { transition: translate 0.45s ease-in-out }
  .rattling { animation: nod 0.12s linear infinite alternate }
  .stove :global(.steam) { animation: steam 1.6s ease-out infinite }
  .stove :global(.glow) { animation: glow 0.7s ease-in-out infinite alternate }
}

@keyframes steam {
  from { opacity: 0; translate: 0 6px }
  35% { opacity: 0.8 }
  to { opacity: 0; translate: 3px -12px }
}

@keyframes glow { to { opacity: 0.45 } }

/* A short screen has room for this only when it's held sideways. */
@media /* short */ (width < 781px) and (height < 780px), (height < 550px) {
  .stove { display: none }
}

@media /* sideways */ (width >= 630px) and (height < 550px) {
  .stove { display: block }
}
