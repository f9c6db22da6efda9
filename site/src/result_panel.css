.winner {
  display: grid;
  grid-template-columns: repeat(auto-fit, minmax(min(20rem, 100%), 1fr));
  align-items: center;
  overflow: hidden;
  border: 1px solid var(--border);
  border-radius: var(--radius);
  background: var(--card);
}
.winner > .stack { --gap: 0.75rem; padding: clamp(1rem, 4vw, 2.5rem) }
.winner h2 { font-size: clamp(2rem, 5vw, 3rem); line-height: 1.1; overflow-wrap: anywhere }
.verdict, .count { overflow-wrap: anywhere }
.eyebrow { color: var(--primary-text); font-weight: 600 }

.runner-up {
  display: grid;
  grid-template-columns: repeat(auto-fit, minmax(min(18rem, 100%), 1fr));
  align-items: center;
  gap: 0.75rem 2rem;
  overflow-wrap: anywhere;
}
.runner-up :global(.tie-note) { color: var(--muted-foreground) }
.runner-up :global(.swatches) { max-width: 18rem }

.count { display: grid; gap: 2rem; align-items: start }
@media (min-width: 60rem) { .count { grid-template-columns: 1fr 19rem } }

.eliminations { padding: 0; padding-inline-start: 0.4rem; list-style: none }
.eliminations li {
  position: relative;
  margin: 0;
  padding: 0 1.25rem 1.25rem;
  border-inline-start: 2px solid var(--border);
}
.eliminations li::before {
  content: "";
  position: absolute;
  inset-block-start: 0.35rem;
  inset-inline-start: -7px;
  width: 12px;
  height: 12px;
  border-radius: 50%;
  background: var(--muted-foreground);
}
.eliminations .last { border-color: transparent }
.eliminations .last::before { background: var(--primary-text) }
.eliminations small { display: block; color: var(--muted-foreground) }
