.order-form { width: min(46rem, 100vw - 24px); max-width: none }
form { display: grid; gap: 14px; max-width: none }
form :global(h2) { margin: 0 }

form :global(fieldset) {
  display: grid;
  grid-template-columns: repeat(auto-fit, minmax(min(10.5rem, 48%), 1fr));
  gap: 6px;
  margin: 0;
  padding: 0;
  border: 0;
}

form :global(legend) { margin-bottom: 4px; padding: 0; font-size: 0.86rem; color: var(--muted-foreground) }

.choice {
  display: flex;
  align-items: center;
  gap: 8px;
  margin: 0;
  padding: 7px 9px;
  border: 1px solid var(--line);
  border-radius: 6px;
  cursor: pointer;
}

.choice:has(:checked) { border-color: var(--primary); background: var(--selected) }
.choice span { display: grid; line-height: 1.3 }
.choice small { font-weight: 400; color: var(--muted-foreground) }

form .answer { min-height: 9.5em; padding: 10px 12px; border-radius: 6px; background: var(--night) }
form .answer :global(p) { margin: 0 }
form .refusal { color: var(--urgent) }

form footer { display: flex; flex-wrap: wrap; justify-content: end; gap: 8px; margin: 0 }
