.note { font-size: 0.86rem; color: var(--later) }
.call-off { margin-inline-end: auto }
