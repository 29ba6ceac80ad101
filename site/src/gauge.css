.drawn { --color: light-dark(#7f8ea3, #76859a) }
.open { --color: light-dark(#f0a81e, #e5a62c) }
.this { --color: light-dark(#1668d6, #58a6ff) }
.beyond { --color: light-dark(#f9d3cf, #5b2623) }

.gauge { display: block; width: 100%; height: 44px; overflow: visible }
rect { fill: var(--color); shape-rendering: crispEdges }
.track { fill: var(--secondary) }
.limit { stroke: var(--destructive); stroke-width: 2 }
text { fill: var(--muted-foreground); font-size: 11px; text-anchor: middle }
.crowded text:first-of-type { text-anchor: end; translate: -3px }
.crowded text:last-of-type { text-anchor: start; translate: 3px }

.legend { display: flex; flex-wrap: wrap; gap: .25rem 1rem; color: var(--muted-foreground); font-size: .8125rem }
.legend span::before {
  content: ""; display: inline-block; width: .7rem; height: .7rem; margin-inline-end: .4rem;
  border-radius: 2px; background: var(--color); print-color-adjust: exact;
}
