ul {
  display: grid;
  grid-template-columns: repeat(auto-fit, minmax(min(19rem, 100%), 1fr));
  gap: 0.75rem 1rem;
  width: min(100%, 72rem);
  margin: 0 auto;
  padding: 0;
  list-style: none;
}

li { display: grid; justify-items: center }

canvas { width: clamp(15rem, 33dvh, 19rem); filter: drop-shadow(0 8px 10px rgb(0 0 0 / 0.45)) }

footer { display: flex; align-items: center; gap: 0.75rem; min-height: 2rem }

h3 { margin: 0; font-size: 1rem; font-weight: 500; color: inherit }
