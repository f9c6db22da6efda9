.strokes { display: grid; gap: 0.75rem; padding: 0; list-style: none }
.strokes li, .controls { display: grid; align-items: center; gap: 0.3rem 1rem; margin: 0 }
@media (min-width: 40rem) {
  .strokes li, .controls { grid-template-columns: 12rem 1fr }
}
.strokes small { display: block; color: var(--muted-foreground); font-variant-numeric: tabular-nums }
.gone { color: var(--muted-foreground) }
.spent { font-size: 0.85rem; font-variant-numeric: tabular-nums; text-align: end }

.track { position: relative; height: 3.25rem; background: var(--muted) }
.track svg { display: block; width: 100%; height: 100% }
.track polygon { stroke: var(--muted-foreground); stroke-width: 1; vector-effect: non-scaling-stroke }
.to-come { position: absolute; inset: 0 0 0 auto; background: var(--muted); box-shadow: -2px 0 var(--foreground) }
