h2 { font-size: 18pt }
h3 { font-size: 11.5pt }
.chosen { display: block; font-size: 24pt; font-weight: bold; line-height: 1.1 }

.paintwork { display: grid; gap: 3mm; align-self: center; width: min(100%, 130mm) }
.paintwork :global(.swatches) { gap: 3mm; color: inherit; font-size: 10.5pt }
.paintwork :global(.swatches i) { height: 12mm }
.paintwork :global(.swatches small) { font-size: inherit; font-weight: bold }

.running-out { padding-inline-start: 8mm }
.many { font-size: 9pt }
