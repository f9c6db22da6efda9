h2 { font-size: 15pt }
h3 { font-size: 11.5pt }
hgroup .household { color: inherit; font-size: 11.5pt }
code { padding: 0; background: none; font-family: "Courier New", "Liberation Mono", monospace; font-size: inherit; font-weight: bold }

.office-message { font-size: 10pt; line-height: 1.25; white-space: pre-line }
.run-on { white-space: normal }

.schemes { display: grid; grid-template-columns: repeat(auto-fill, minmax(54mm, 1fr)); gap: 2mm 5mm; padding: 0; list-style: none }
.schemes li { display: grid; align-content: end; gap: 0.7mm; font-size: 9pt; line-height: 1.1 }
.schemes :global(.swatches) { color: inherit; font-size: 7pt }
.schemes :global(.swatches small) { display: none }
.schemes :global(.swatches i) { height: 6mm }
.schemes.few { grid-template-columns: repeat(auto-fill, minmax(70mm, 1fr)) }
.few li { font-size: 10.5pt }
.few :global(.swatches i) { height: 13mm }

.taking-part { display: grid; gap: 1.5mm; padding: 3mm 4mm; border: 0.4mm solid }
.code { font-size: 16pt; line-height: 1; white-space: nowrap }
