/* In one column, the prompt stays in view over the ranking as well as over the schemes. */
.ranking { display: flex; flex-direction: column; gap: 1rem }
.choices { display: contents }
.ranking > aside { --gap: 0.7rem }
@media (min-width: 52rem) {
  .ranking { display: grid; grid-template-columns: 1fr 21rem; gap: 1.5rem; align-items: start }
  .choices { display: flex; flex-direction: column }
  .ranking > aside { position: sticky; top: 4.5rem }
}

.prompt {
  position: sticky;
  top: 3.25rem;
  z-index: 1;
  display: grid;
  grid-template-columns: 1fr auto;
  align-items: center;
  gap: 0.15rem 0.75rem;
  padding-block: 0.5rem;
  border-bottom: 1px solid var(--border);
  background: var(--background);
}
.prompt h2 { font-size: clamp(1.05rem, 4vw, 1.35rem) }

/* This has its line even when it's empty, so that the schemes don't move as it appears. */
.save-state { grid-column: 1 / -1; min-height: 1lh; font-size: 0.85rem }
.save-state .status { display: flex; white-space: normal }

/* What gets the focus isn't scrolled under the prompt. */
.ranking :is(.gallery, aside) * { scroll-margin-top: 7.5rem }

.end-label { color: var(--muted-foreground); font-size: 0.8rem; font-weight: 600 }
.gap, .place { border-radius: var(--radius); text-align: center }
.gap { padding: 1.25rem; border: 1px dashed var(--input); color: var(--muted-foreground) }
.place { padding: 0.4rem; background: var(--muted); font-weight: 600 }
.placed { display: grid; grid-template-columns: 3.5rem 1fr; align-items: center; gap: 0.6rem; overflow-wrap: anywhere }
.last-saved { font-size: 0.85rem; scroll-margin-bottom: 10rem }
