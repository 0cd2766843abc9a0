.welcome { display: flex; flex-direction: column; min-height: 100dvh }
.cover { flex: 1 0 auto; width: 100%; height: 26rem }

.invitation {
  display: grid;
  gap: 1.5rem;
  width: min(100%, 76rem);
  margin-inline: auto;
  padding: 2rem;
  color: var(--paper);
}

hgroup { display: grid; grid-template-columns: auto 1fr; gap: 0.75rem 3rem; align-items: center }
h1 { margin: 0; color: var(--gold); font-size: 3.6rem; line-height: 1 }
hgroup p { margin: 0; color: inherit; font-size: 1.1rem }
