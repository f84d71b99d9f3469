.details { display: grid; grid-template: auto minmax(0, 1fr) / minmax(0, 1fr); height: 100%; background: var(--panel) }
.details :global([role=tablist]) { margin: 0; padding: 0 12px }
.sheet { margin: 0; padding: 0; overflow: auto }

.log { margin: 0; padding: 6px 14px; list-style: none }
.log li { margin: 0; padding: 2px 0 }
.log .time { margin-inline-end: 8px; color: var(--muted-foreground) }
.bad { color: var(--soon) }
.nothing { margin: 0; padding: 14px; color: var(--muted-foreground) }
