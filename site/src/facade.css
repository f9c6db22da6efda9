.facade { display: block; width: 100%; height: auto }
.walls, .base { stroke: #0002; stroke-width: 0.6 }

.scheme {
  display: flex;
  flex-direction: column;
  overflow: hidden;
  border: 1px solid var(--border);
  border-radius: var(--radius);
  background: var(--card);
}
.words { display: flex; flex: 1; flex-direction: column; gap: 0.6rem; padding: 0.9rem }
.words h3 { font-size: 1.15rem; overflow-wrap: anywhere }
.words p { flex: 1; margin-top: -0.35rem; font-size: 0.9rem; overflow-wrap: anywhere }

.swatches {
  display: grid;
  grid-template-columns: repeat(4, 1fr);
  gap: 0.25rem;
  color: var(--muted-foreground);
  font-size: 0.75rem;
}
.swatches small { display: block; font-size: 0.7rem }
.swatches i {
  display: block;
  height: 1.25rem;
  border-radius: 3px;
  box-shadow: inset 0 0 0 1px #8884;
  print-color-adjust: exact;
}

.scheme-chip { overflow-wrap: anywhere }
.scheme-chip svg {
  display: inline-block;
  width: 1.25em;
  margin-inline-end: 0.45em;
  border-radius: 3px;
  outline: 1px solid #8884;
  vertical-align: -0.25em;
}
