.route { fill: none; stroke: var(--bus); stroke-width: 2.2; stroke-linecap: round; pointer-events: none }
.route.proposed { stroke-dasharray: 2 6; stroke-width: 2.6 }

.bus, .jeep, .nudge { pointer-events: none; transition: translate var(--minute, 0s) linear }
.bus rect, .jeep path { fill: #0d1c20; stroke: var(--bus); stroke-width: 2.5 }
.bus circle, .jeep circle { fill: var(--bus) }
.bus text, .jeep text { fill: var(--bus); font-size: 15px; font-weight: 700; text-anchor: middle }
.bus.loaded rect { fill: var(--bus) }
.bus.loaded text { fill: #0b1419 }
.bus.stuck rect, .jeep.stuck path { stroke: var(--urgent); stroke-width: 5 }
.jeep path { stroke-linejoin: round }
