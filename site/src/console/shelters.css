ul { display: grid; gap: 10px; margin: 0; padding: 0 2px; list-style: none }
li { display: grid; gap: 3px; margin: 0 }
li > div { display: flex; align-items: baseline; justify-content: space-between }
h3 { margin: 0; font-size: 1rem }
p { margin: 0; font-size: 0.86rem; color: var(--muted-foreground) }
.room { font-size: 0.93rem }
