.briefing { width: min(47rem, 100vw - 24px); max-width: none }
form { display: grid; gap: 16px; max-width: none }

hgroup { display: grid; gap: 8px; margin: 0 }
h2 { margin: 0; font: 600 2.1rem/1.15 Georgia, "Liberation Serif", serif }
hgroup p { margin: 0; font-size: 1.07rem; color: var(--foreground) }

.steps { display: grid; gap: 7px; margin: 0; padding: 0; list-style: none; color: var(--muted-foreground) }
.steps li { display: flex; gap: 10px; margin: 0 }
.steps :global(svg) { flex: none; margin-top: 3px; color: var(--primary-text) }
.steps strong { color: var(--foreground) }
.caution { margin: 0; font-size: 0.93rem; color: var(--later) }

fieldset { display: grid; grid-template-columns: repeat(auto-fit, minmax(15rem, 1fr)); gap: 8px; margin: 0; padding: 0; border: 0 }
legend { margin-bottom: 6px; padding: 0 }

.night { display: flex; align-items: start; gap: 10px; margin: 0; padding: 10px 12px; border: 1px solid var(--line); border-radius: 8px; cursor: pointer }
.night:has(:checked) { border-color: var(--primary); background: var(--selected) }
.night input { margin-top: 2px }
.night span { display: grid; gap: 2px; line-height: 1.35 }
.night small { font-weight: 400; color: var(--muted-foreground) }

footer { display: flex; flex-wrap: wrap; align-items: center; gap: 8px; margin: 0 }
.seed { display: flex; align-items: center; gap: 8px; margin: 0; white-space: nowrap }
.seed input { width: 5.5em }
.remark { flex: 1; margin: 0; font-size: 0.93rem; color: var(--soon) }
