.gauges { display: grid; grid-template-columns: repeat(3, minmax(0, 1fr)); grid-auto-rows: minmax(84px, 1fr); gap: 6px 14px; height: 100%; padding: 6px 14px 10px }
figure { display: grid; grid-template-rows: auto minmax(0, 1fr); gap: 2px; margin: 0 }
figcaption { display: flex; flex-wrap: wrap; gap: 0 6px; margin: 0; font-size: 0.8rem; color: var(--foreground) }
.level { color: #8fd3f4 }
.rate { margin-inline-start: auto; color: var(--muted-foreground) }
.silent .level, .silent .rate { color: var(--soon) }

svg { width: 100%; height: 100%; border-radius: 4px; background: var(--tile) }
path, polyline { fill: none; vector-effect: non-scaling-stroke }
polyline { stroke: #8fd3f4; stroke-width: 2; pointer-events: none }
.future { fill: var(--night); opacity: 0.55 }
.limit { stroke: var(--risk); opacity: 0.55 }
.reach { stroke: transparent; stroke-width: 7 }
.assumed { stroke: var(--soon) }
.forecast { stroke-width: 1.5; stroke-dasharray: 3 3 }

@media (max-width: 640px) {
  .gauges { grid-template-columns: repeat(2, minmax(0, 1fr)) }
}
