header { display: flex; align-items: baseline; justify-content: space-between }

h2 { margin: 0; font-size: 18pt; color: inherit }
h3 { margin: 3mm 0 1mm; font-size: 12pt; color: inherit }
p, ul, li { margin: 0 }
ul { padding-left: 6mm }

/* Larger words take room from the picture, and not another sheet. */
svg { align-self: center; min-height: 0; margin-top: 5mm }

.edge { stroke: #666 }
.arrow { fill: currentColor; stroke: white; stroke-width: 6; paint-order: stroke }
