main { display: grid; grid-template-columns: 320px minmax(0, 1fr) 330px; min-height: 0 }
.side { padding: 0 12px 12px; overflow-y: auto; background: var(--panel) }
.middle { display: grid; grid-template: auto minmax(0, 1fr) / minmax(0, 1fr); min-height: 0; border-inline: 1px solid var(--line) }
.middle :global(.village) { cursor: pointer }
