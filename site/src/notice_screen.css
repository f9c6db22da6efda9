h2 { font-size: 18pt }
h3 { font-size: 11.5pt }
.chosen { display: block; font-size: 24pt; font-weight: bold; line-height: 1.1 }

/* test/printing.py checks that the longest notices still fit their sheets. */
.paintwork { display: grid; gap: 3mm; align-self: center; width: min(100%, 115mm) }
.paintwork.compact { width: min(100%, 85mm) }
.paintwork :global(.swatches) { gap: 3mm; color: inherit; font-size: 10.5pt }
.paintwork :global(.swatches i) { height: 12mm }
.paintwork :global(.swatches small) { font-size: inherit; font-weight: bold }

.runner-up { display: flex; flex-wrap: wrap; align-items: center; gap: 1mm 5mm; padding-block: 2mm; border-block: 0.2mm solid }
.runner-up :global(.naming) { flex: 1 1 90mm }
.runner-up :global(.swatches) { flex: 0 1 70mm; color: inherit; font-size: 9pt }
.runner-up :global(.swatches i) { height: 5mm }
.runner-up :global(.swatches small) { font-size: inherit }

.running-out { padding-inline-start: 8mm }
.many { font-size: 9pt }
