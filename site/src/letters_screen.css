/* test/printing.py checks that the longest letters still fit their sheets. */
h2 { font-size: 14pt }
h3 { font-size: 11.5pt }
hgroup .household { color: inherit; font-size: 11.5pt }
code { padding: 0; background: none; font-family: "Courier New", "Liberation Mono", monospace; font-size: inherit; font-weight: bold }

.office-message { line-height: 1.2; white-space: pre-line }
.long { font-size: 9.5pt; line-height: 1.15 }
.run-on { white-space: normal }

.schemes { display: grid; grid-template-columns: repeat(auto-fill, minmax(54mm, 1fr)); gap: 2mm 5mm; padding: 0; list-style: none }
.schemes li { display: grid; align-content: end; gap: 0.7mm; font-size: 8pt; line-height: 1.1 }
.schemes :global(.swatches) { color: inherit; font-size: 7pt }
.schemes :global(.swatches small) { display: none }
.schemes :global(.swatches i) { height: 5mm }
.schemes.few { grid-template-columns: repeat(auto-fill, minmax(70mm, 1fr)) }
.few li { font-size: 10pt }
.few :global(.swatches i) { height: 10mm }

.taking-part { display: grid; gap: 1.5mm; padding: 3mm 4mm; border: 0.4mm solid }
.join-link { display: block }
.code { font-size: 16pt; line-height: 1; white-space: nowrap }
