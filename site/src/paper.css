/* With no margin, a browser adds no header or footer of its own. */
@page sheet { size: A4; margin: 0 }

/* Sizes on a sheet are in points and millimeters, and its fonts are the same width everywhere, so that what fits here fits on any printer. */
.sheet {
  page: sheet;
  display: flex;
  flex-direction: column;
  gap: 3mm;
  padding: 12mm 15mm 10mm;
  background: white;
  color: black;
  font: 10.5pt / 1.3 Arial, Helvetica, "Liberation Sans", sans-serif;
  overflow-wrap: anywhere;
  print-color-adjust: exact;
}
.sheet + .sheet { break-before: page }
.sheet :global(*) { margin-block: 0 }
.sheet :global(:is(h2, h3)) { font-family: inherit; line-height: 1.15 }
.site-name { padding-bottom: 1mm; border-bottom: 0.3mm solid; font-size: 9pt; font-weight: bold }

.print-bar { display: flex; flex-wrap: wrap; align-items: center; justify-content: space-between; gap: 0.5rem 1rem }
.print-bar h1 { margin: 0; font-size: 1.35rem }
.print-bar a { display: flex; align-items: center; gap: 0.3rem }

@media screen {
  .desk { display: grid; grid-template-columns: minmax(0, 210mm); justify-content: center; gap: 1rem; padding: 1rem }

  /* Of a thousand sheets, only those in view are laid out. */
  .sheet { min-height: 297mm; border: 1px solid var(--border); content-visibility: auto }
}
@media screen and (max-width: 40rem) { .sheet { padding: 1rem } }
@media print {
  .print-bar { display: none }
  :global(:is(html, body):has(.sheet)) { background: white }
}
