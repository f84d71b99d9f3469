.proposal {
  display: grid;
  gap: 6px;
  justify-items: start;
  padding: 8px 10px;
  border: 1px dashed color-mix(in srgb, var(--bus) 55%, transparent);
  border-radius: 6px;
}

/* This isn't advice, so it doesn't look like a proposal. */
.filling { display: flex; align-items: center; justify-content: space-between; gap: 8px; padding-top: 8px; border-top: 1px solid var(--line) }
.filling button { flex: none }
