.progress { font-variant-numeric: tabular-nums }

.pace { min-width: 8rem }

.slider { --primary: var(--gold); --primary-text: var(--gold); width: 15rem; margin-right: 0.75rem; color: inherit }

.length {
  position: relative;
  width: min(100%, max(40rem, 200dvh - 24rem));
  margin: 0.5rem auto;
  filter: drop-shadow(0 8px 14px rgb(0 0 0 / 0.5));
}

canvas { width: 100%; aspect-ratio: 2 }

/* The ends are cut with pinking shears. */
#cotton {
  display: block;
  mask:
    conic-gradient(from 45deg at left, black 90deg, transparent 0) left / 51% 10px repeat-y,
    conic-gradient(from 225deg at right, black 90deg, transparent 0) right / 51% 10px repeat-y;
}

#hand { position: absolute; inset: 0; filter: drop-shadow(0 10px 8px rgb(0 0 0 / 0.4)) }
