.map { container-type: size; position: relative; height: 100%; min-height: 0; overflow: hidden; background: #0d1c20 }
svg { display: block; width: 100%; height: 100%; overflow: visible; user-select: none }
text { text-anchor: middle; fill: #eef5f4; font-variant-numeric: tabular-nums }

.name, .junction text { stroke: #0d1c20; stroke-width: 4; stroke-linejoin: round; paint-order: stroke }
.name { font-size: 17px; font-weight: 600 }
.count { font-size: 17px; font-weight: 700 }

.road path { fill: none; stroke-linecap: round; stroke-linejoin: round }
.verge { stroke: #091316; stroke-width: 9; stroke-opacity: 0.7 }
.tar { stroke: var(--risk); stroke-width: 3; transition: stroke 0.6s }
.road.risk-clear .tar { stroke: #7f979b }
.road.valley .tar { stroke: #cfdcdd; stroke-width: 5 }
.road.risk-presumed .tar { stroke-dasharray: 9 7 }
.road.risk-gone .tar { stroke: var(--lost); stroke-dasharray: 1 7 }

.closing { pointer-events: none }
.closing rect, .closing circle { fill: #0d1c20; stroke: var(--risk); stroke-width: 1.2 }
.closing text { font-size: 13px; fill: var(--risk) }
.closing path { stroke: var(--risk); stroke-width: 2.2; stroke-linecap: round }

.junction circle { fill: #0d1c20; stroke: #cfdcdd; stroke-width: 2 }
.junction text { font-size: 13px; font-style: italic; fill: #a5bbbb; text-anchor: start }

.shelter path { fill: var(--safe); stroke: #091316; stroke-width: 3; stroke-linejoin: round; paint-order: stroke }
.shelter .count { font-size: 15px; fill: #06231a }
.shelter .name { font-size: 15px; fill: #b9f0d9 }

.disc { fill: #0d1c20; stroke: var(--risk); stroke-width: 4; transition: stroke 0.6s }
.ring { fill: none; stroke: var(--safe); stroke-width: 5; rotate: -90deg }
.village.risk-gone .disc { fill: #5a1f1f }

/* A small map has larger lettering, so that it can still be read. */
@container (max-height: 420px) or (max-width: 600px) {
  .name, .count { font-size: 23px }
  .shelter .name { font-size: 20px }
  .closing > * { scale: 1.35 }
  .junction text { opacity: 0 }
}

/* The zoom buttons have a strip to themselves, on whichever side the map has more room to spare. */
svg { box-sizing: border-box; padding-bottom: 40px }

@container (min-aspect-ratio: 3 / 2) {
  svg { padding: 0 40px 0 0 }
  .map :global(.zoomable-buttons) { flex-direction: column }
}
