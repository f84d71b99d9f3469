ol { display: grid; gap: 6px; margin: 0; padding: 0; list-style: none }

li {
  display: grid;
  gap: 4px;
  margin: 0;
  padding: 8px 10px;
  border-inline-start: 3px solid var(--risk);
  border-radius: 6px;
  background: var(--tile);
}

.line { display: flex; align-items: center; justify-content: space-between; gap: 8px }
h3 { margin: 0; font-size: 1.07rem; line-height: 1.2 }
.latest { font-size: 1.25rem; line-height: 1; color: var(--risk) }
.risk-clear .latest { font-size: 1rem; font-weight: 500 }
.detail { font-size: 0.86rem; line-height: 1.3; color: var(--muted-foreground) }
.left, .gathering { white-space: nowrap }

.prospect { display: grid; flex: 1; margin: 0 }
.short { color: var(--urgent); font-weight: 600 }
.due { border-color: var(--soon); color: var(--soon) }

.empty-village { --risk: var(--moving); background: none }
.cleared { --risk: var(--safe) }
.empty-village .latest { font-size: 1rem; font-weight: 400; color: var(--muted-foreground) }
.empty-village .tally { display: flex; align-items: center; gap: 4px; color: var(--risk) }
