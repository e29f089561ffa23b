.chart { margin: 0 0 1.25rem; padding: 1.75rem 1rem .9rem; border: 1px solid var(--border); border-radius: var(--radius); background: var(--card) }
.chart svg { display: block; width: calc(100% - 2.25rem); height: 16rem; margin: 0 0 3.25rem 2.25rem; overflow: visible }

text { fill: var(--muted-foreground); font-size: .75rem; font-variant-numeric: tabular-nums; text-anchor: middle }
.axis { text-anchor: end; dominant-baseline: middle }
.room { fill: var(--selected) }
.gridline { stroke: var(--border) }
.handicap { stroke: var(--foreground); stroke-width: 1.5; stroke-dasharray: 6 4 }
.median { stroke: var(--warning-mark); stroke-width: 2.5 }

.race line { stroke: var(--chart-1); stroke-width: 2; opacity: .4 }
.race circle { fill: var(--chart-1); stroke: var(--card); stroke-width: 2 }
.race text { fill: var(--foreground); font-weight: 600; paint-order: stroke; stroke: var(--card); stroke-width: 3 }
.off-scale line { stroke-dasharray: 2 4 }
.off-scale circle { fill: var(--card); stroke: var(--chart-1) }

figcaption { display: flex; flex-wrap: wrap; gap: .25rem 1.25rem; color: var(--muted-foreground); font-size: .8rem }
figcaption span { display: flex; align-items: center; gap: .4rem }
figcaption span::before { content: ""; width: 1.1rem }
figcaption .key-race::before { width: .65rem; height: .65rem; border-radius: 50%; background: var(--chart-1) }
.key-median::before { border-top: 3px solid var(--warning-mark) }
.key-handicap::before { border-top: 2px dashed var(--foreground) }
.key-room::before { height: .75rem; border: 1px solid var(--border); background: var(--selected) }

@media (width < 48rem) {
  .crowded .race:not(.off-scale) text { display: none }
  .crowded circle { r: 4.5px }
}
