@import "stet/look";

@palette { color: #27406e; gray: warm }

:root {
  --font-heading: "Iowan Old Style", "Palatino Linotype", Palatino, Georgia, serif;
  --radius: 8px;
  --cotton: #f4ecda;
  --paper: #fcf8ef;
  --night: #1b2c4d;
  --gold: #e2a526;
  --thread: #ddd0b5;
}

.studio {
  display: grid;
  grid-template: auto minmax(0, 1fr) / minmax(0, 1fr);
  height: 100dvh;
  background: var(--paper);
}

.masthead {
  display: flex;
  flex-wrap: wrap;
  align-items: center;
  justify-content: space-between;
  gap: 0.25rem 2rem;
  padding: 0.6rem 1.25rem 1.1rem;
  color: var(--cotton);
  background:
    radial-gradient(circle, var(--gold) 1.6px, transparent 2.2px) bottom / 11px 11px repeat-x,
    var(--night);
}

.masthead h1 { margin: 0; font-size: 1.45rem; font-weight: 500; color: inherit }
