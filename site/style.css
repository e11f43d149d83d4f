@import "stet/look";

@palette { color: #27406e; gray: warm }

:root {
  --font-heading: "Iowan Old Style", "Palatino Linotype", Palatino, Georgia, serif;
  --radius: 8px;
  --cotton: #f4ecda;
  --paper: #fcf8ef;
  --night: #1b2c4d;
  --gold: #e2a526;
  --thread: #ddd0b5;
  --lift: 0 2px 8px rgb(40 25 5 / 0.3);
}

.studio {
  display: grid;
  grid-template: auto minmax(0, 1fr) / minmax(0, 1fr);
  height: 100dvh;
  background: var(--paper);
}

.masthead {
  display: flex;
  flex-wrap: wrap;
  align-items: center;
  justify-content: space-between;
  gap: 0.25rem 2rem;
  padding: 0.6rem 1.25rem 1.1rem;
  color: var(--cotton);
  background:
    radial-gradient(circle, var(--gold) 1.6px, transparent 2.2px) bottom / 11px 11px repeat-x,
    var(--night);
}

.masthead h1 { margin: 0; font-size: 1.45rem; font-weight: 500; color: inherit }

.masthead [role="tablist"] { gap: 0.25rem; padding: 0; border: 0; box-shadow: none; background: none }

.masthead [role="tab"] {
  min-height: 0;
  margin: 0;
  padding: 0.4rem 1.3rem;
  border: 0;
  border-radius: 2rem;
  box-shadow: none;
  font-size: 1rem;
  color: var(--cotton);
  background: rgb(255 255 255 / 0.1);
  outline-color: white;
}

.masthead [role="tab"][aria-selected="true"] { color: var(--night); background: var(--gold) }

[role="tabpanel"] { height: 100%; margin: 0; padding: 0 }

.workshop {
  display: grid;
  grid-template-columns: minmax(0, 1fr);
  align-content: start;
  gap: 0.9rem;
  height: 100%;
  padding: 1.1rem 1.25rem;
  overflow-y: auto;
  color: var(--cotton);
  background: radial-gradient(ellipse at 50% 40%, #55463a, #30271f);
}

.workshop > header { display: flex; flex-wrap: wrap; align-items: center; justify-content: space-between; gap: 0.75rem 2rem }
.workshop h2 { margin: 0; font: 500 1.5rem var(--font-heading); color: inherit }
.workshop p { margin: 0; color: var(--thread) }
.workshop button { color: var(--night); background: var(--cotton) }
.workshop :focus-visible { outline-color: var(--gold) }
.workshop.vacant { align-content: center; justify-items: center; text-align: center }

.drawing-room { display: grid; grid-template: minmax(0, 1fr) / 19.5rem minmax(0, 1fr); height: 100% }

.bench { padding: 0 1.1rem; overflow-y: auto; border-right: 1px solid var(--thread) }
.bench section { display: grid; gap: 0.6rem; padding: 0.85rem 0 }
.bench section + section { border-top: 1px dashed var(--thread) }
.bench h2 { display: flex; align-items: baseline; justify-content: space-between; margin: 0; font: 600 1.2rem var(--font-heading) }
.bench h2 small { font: 0.85rem var(--font-sans); letter-spacing: 0 }

.choices { display: grid; grid-auto-flow: column; grid-auto-columns: 1fr; gap: 0.25rem }

.choices button {
  display: grid;
  justify-items: center;
  gap: 0.3rem;
  padding: 0.5rem 0 0.35rem;
  border-radius: var(--radius);
  font-size: 0.8rem;
}

.choices button:hover { background: var(--cotton) }
.choices button[aria-pressed="true"] { color: var(--paper); background: var(--night) }
.choices svg { width: 1.3rem; height: 1.3rem }
.choices .diagram { width: 2.9rem; height: 2.9rem }

.slider { display: flex; align-items: center; gap: 0.6rem; white-space: nowrap }
.slider input { flex: 1; min-width: 0 }
.slider span { width: 3.2rem; text-align: right; font-weight: 400; font-variant-numeric: tabular-nums }

@media (max-width: 700px) {
  .masthead { justify-content: center; padding-inline: 0.5rem }
  .masthead h1 { font-size: 1.2rem }
  .drawing-room { grid-template: minmax(0, 3fr) minmax(0, 2fr) / minmax(0, 1fr) }
  .bench section { gap: 0.3rem; padding: 0.5rem 0 }
  .bench { order: 1; border-right: 0; border-top: 1px solid var(--thread) }
}

/* Wherever there's a carver's pack, it's printed in place of the page. */
@page pack { size: portrait; margin: 6mm }

@media print {
  :has(.pack) { page: pack; display: block; height: auto; min-height: 0; background: white; color-scheme: light }
  :has(.pack) > :not(.pack, :has(.pack)) { display: none }
}
