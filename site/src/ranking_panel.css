.ranking { display: grid; gap: 1.5rem; align-items: start }
.ranking > aside { --gap: 0.7rem }
@media (min-width: 52rem) {
  .ranking { grid-template-columns: 1fr 21rem }
  .ranking > aside { position: sticky; top: 4.5rem }
}

.end-label { color: var(--muted-foreground); font-size: 0.8rem; font-weight: 600 }
.gap, .place { border-radius: var(--radius); text-align: center }
.gap { padding: 1.25rem; border: 1px dashed var(--input); color: var(--muted-foreground) }
.place { padding: 0.4rem; background: var(--muted); font-weight: 600 }
.placed { display: grid; grid-template-columns: 3.5rem 1fr; align-items: center; gap: 0.6rem; overflow-wrap: anywhere }
.save-status { font-size: 0.85rem }
