ul { display: grid; gap: 6px; margin: 0; padding: 0; list-style: none }
li { display: grid; gap: 8px; margin: 0; padding: 10px; border: 1px solid transparent; border-radius: 6px; background: var(--tile) }
li.trouble { border-color: var(--urgent) }

li > header { display: flex; align-items: center; gap: 9px }
li > header > div { flex: 1; min-width: 0 }
h3 { margin: 0; font-size: 1rem; line-height: 1.2 }
h3 small { font-size: 0.86rem; font-weight: 400; color: var(--muted-foreground) }
.doing, .remark { margin: 0; font-size: 0.86rem; line-height: 1.3; color: var(--muted-foreground) }
.news { color: var(--foreground) }

.plate {
  display: grid;
  place-items: center;
  width: 30px;
  height: 26px;
  border-radius: 6px;
  background: var(--bus);
  color: #0b1419;
  font-weight: 700;
}

.accept { min-width: 6em; border-color: var(--bus); background: color-mix(in srgb, var(--bus) 18%, transparent); color: var(--bus) }
.accept:hover { background: color-mix(in srgb, var(--bus) 30%, transparent) }
