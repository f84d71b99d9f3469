.dawn {
  display: grid;
  grid-template-columns: minmax(0, 72rem);
  align-content: start;
  justify-content: center;
  gap: 28px;
  padding: 36px 16px 56px;
  overflow-y: auto;
  background: linear-gradient(#4a3f4d, #22303f 150px, transparent 380px) local;
}

header { display: flex; flex-wrap: wrap; align-items: end; justify-content: space-between; gap: 16px }
.kicker { margin: 0 0 6px; font-size: 0.86rem; letter-spacing: 0.08em; text-transform: uppercase; color: #f3cfae }
h2 { margin: 0; font: 600 clamp(1.6rem, 3vw, 2.4rem)/1.15 Georgia, "Liberation Serif", serif; outline: none }
.comparison, .stranded { margin: 8px 0 0; font-size: 1.14rem }
.stranded { font-weight: 600; color: var(--urgent) }

.outcomes { display: grid; grid-template-columns: repeat(auto-fit, minmax(10rem, 1fr)); gap: 10px; margin: 0 }
.outcomes div { padding: 12px 16px; border-top: 3px solid var(--outcome); border-radius: 6px; background: var(--tile) }
dt { font-weight: 400; color: var(--muted-foreground) }
dd { margin: 0; font-size: 2.1rem; font-weight: 600; line-height: 1.2; color: var(--outcome) }

section { display: grid; grid-template-columns: minmax(0, 1fr); gap: 10px }
h3 { margin: 0; font-size: 1.3rem }
section > p { max-width: 52rem; margin: -4px 0 2px; color: var(--muted-foreground) }
dd.aside { font-size: 0.93rem; font-weight: 400; color: var(--muted-foreground) }
