.dyes { display: flex; justify-content: space-between; padding: 0.25rem }

.dyes button {
  width: 2.2rem;
  height: 2.2rem;
  min-height: 0;
  border-radius: 50%;
  box-shadow: inset 0 0 0 1px rgb(0 0 0 / 0.3), inset 0 3px 5px rgb(0 0 0 / 0.2);
}

.dyes button[aria-pressed="true"] {
  box-shadow: inset 0 0 0 1px rgb(0 0 0 / 0.3), 0 0 0 2px var(--paper), 0 0 0 4px var(--night);
}

section.history { grid-template-columns: 1fr 1fr; gap: 0.4rem }

@media (max-width: 700px) {
  section.history { grid-template-columns: repeat(4, auto) }
  .history button { padding-inline: 0.3rem; font-size: 0.8rem }
  .history :global(svg) { display: none }
}
