.valley { fill: #0d1c20 }

/* The fill hides the half of the stroke that's inside, so hills that overlap get one outline. */
.contour { stroke: #3d6a6088; stroke-width: 1.6; paint-order: stroke }

.water { fill: none; stroke: var(--water); stroke-linecap: round; opacity: 0.5; transition: stroke-width 1s }

.streak {
  stroke: #a9d8f5;
  stroke-width: 1.2;
  stroke-linecap: round;
  pointer-events: none;
  animation: fall 900ms linear infinite;
  animation-play-state: var(--rain, paused);
}

@keyframes fall {
  from { translate: 8px -24px; opacity: 0 }
  50% { opacity: 0.45 }
  to { translate: -8px 24px; opacity: 0 }
}

@media (prefers-reduced-motion: reduce) {
  .streak { animation: none; opacity: 0.3 }
}

.gauge { fill: #8fd3f4 }
.gauge text { font-size: 13px; text-anchor: middle; stroke: #0d1c20; stroke-width: 3; paint-order: stroke }
.gauge.silent { fill: var(--soon) }
.gauge.silent path { fill: #0d1c20; stroke: var(--soon); stroke-width: 1.6; stroke-dasharray: 3 2 }
.gauge .by-patrol { fill: #a4e86a }

.post { stroke: #8fd3f4; stroke-linecap: round; stroke-linejoin: round; pointer-events: none }
.tie { stroke-width: 1.2; stroke-dasharray: 1 5; opacity: 0.7 }
.flag { fill: #8fd3f4; stroke-width: 2 }

@container (max-height: 420px) or (max-width: 600px) {
  .gauge text { font-size: 17px }
}
