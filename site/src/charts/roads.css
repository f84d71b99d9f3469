/* It's set tightly, to fit under the map. */
.roads-table { padding: 0 14px }
.roads-table :global(:is(th, td)) { height: auto; padding: 4px 10px 4px 0; background: var(--panel); font-size: 0.86rem; text-align: start }
.closing-state { color: var(--risk) }
