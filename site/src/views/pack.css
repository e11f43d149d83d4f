.pack { display: none; color: #222 }

/* With 6 mm clear all round, A4 leaves 198 mm across and US Letter leaves 267.4 mm down. */
.sheet { display: block; width: 197mm; max-width: none; height: 266mm; margin: 0 auto; break-inside: avoid }
section.sheet { display: flex; flex-direction: column; padding: 3.5mm; font-size: 10.5pt; line-height: 1.35 }
.sheet + .sheet { break-before: page }

text { font-size: 15px; fill: currentColor }
.title { font-size: 24px; font-weight: 600 }
.arrow, .bar { fill: currentColor }
.tick { stroke: currentColor; stroke-width: 1.5 }
.frame { stroke: #666 }

@media print {
  .pack { display: block }
}
