header {
  display: flex;
  flex-wrap: wrap;
  align-items: center;
  gap: 8px 24px;
  padding: 8px 16px;
  border-bottom: 1px solid var(--line);
  background: var(--panel);
}

hgroup { display: grid; gap: 0; margin: 0; min-width: 296px }
h1 { margin: 0; font: 600 1.3rem/1.2 Georgia, "Liberation Serif", serif }
hgroup p { margin: 0; font-size: 0.86rem; color: var(--muted-foreground) }

.controls { display: flex; flex: 1; align-items: center; gap: 8px }
.clock { margin: 0 6px 0 0; font-size: 2.1rem; font-weight: 600; line-height: 1 }
.run { min-width: 6.2em }

.head-count { display: flex; gap: 20px; margin: 0 }
.head-count div { display: flex; flex-direction: column-reverse; text-align: end }
dt { font-size: 0.8rem; font-weight: 400; color: var(--muted-foreground) }
dd { margin: 0; font-size: 1.45rem; font-weight: 600; line-height: 1.1 }
.traveling dd { color: var(--moving) }
.sheltered dd { color: var(--safe) }
.stopping { margin: 0 0 0 6px; font-size: 0.93rem; color: var(--muted-foreground); white-space: nowrap }

@media (max-width: 1300px) {
  header { column-gap: 14px }
  hgroup { min-width: 0 }
  .head-count { gap: 12px }
}

@media (max-width: 1160px) {
  hgroup { flex: 1 }
  .controls { flex-basis: 100%; flex-wrap: wrap; order: 1 }
}

@media (max-width: 660px) {
  h1 { font-size: 1.15rem; white-space: nowrap }
  .head-count { order: 2; width: 100%; justify-content: space-between }
  .head-count div { flex-direction: row-reverse; align-items: baseline; gap: 5px }
}
