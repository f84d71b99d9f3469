.guide { display: flex; flex-wrap: wrap; gap: 10px 24px; padding: 10px 14px; font-size: 0.93rem }
.method { flex: 1 1 15rem }
h3 { margin: 0 0 4px; font-size: 0.93rem }
p { margin: 0 0 5px; line-height: 1.35; color: var(--muted-foreground) }

ul { margin: 0; padding: 0; list-style: none; color: var(--muted-foreground) }
li { display: flex; align-items: center; gap: 8px; margin: 0 0 3px }
li::before { content: ""; width: 26px; border-top: 3px solid var(--risk) }
.risk-presumed::before { border-top-style: dashed }
.risk-gone::before { border-top: 3px dotted var(--lost) }
