.tie-order { columns: 12rem 2; column-gap: 2.5rem; padding-inline-start: 1.75rem; list-style: decimal }
.tie-order li { margin: 0; padding-block: 0.25rem; break-inside: avoid }
.record { max-height: 24rem; overflow-y: auto }
