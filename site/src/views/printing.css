.progress { font-variant-numeric: tabular-nums }

.pace { min-width: 8rem }

.slider { width: 15rem; margin-right: 0.75rem; color: inherit; background: none }

/* On a phone, the cotton runs off the side of the table, and is scrolled along. */
.table { overflow-x: auto; filter: drop-shadow(0 8px 14px rgb(0 0 0 / 0.5)) }

.length { position: relative; width: clamp(48rem, 200dvh - 24rem, 100%); margin: 0.5rem auto }

canvas { width: 100%; aspect-ratio: 2 }

/* The ends are cut with pinking shears. */
#cotton {
  display: block;
  mask:
    conic-gradient(from 45deg at left, black 90deg, transparent 0) left / 51% 10px repeat-y,
    conic-gradient(from 225deg at right, black 90deg, transparent 0) right / 51% 10px repeat-y;
}

#hand { position: absolute; inset: 0; filter: drop-shadow(0 10px 8px rgb(0 0 0 / 0.4)) }
