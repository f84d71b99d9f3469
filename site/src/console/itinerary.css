.itinerary { display: grid; gap: 1px }
p { margin: 0; font-size: 0.86rem; line-height: 1.35; color: var(--muted-foreground) }
.who { font-size: 1rem; color: var(--foreground) }
.tight { color: var(--soon) }
.failing { color: var(--urgent); font-weight: 600 }
