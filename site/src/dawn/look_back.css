.look-back { overflow: hidden; border: 1px solid var(--line); border-radius: 8px; background: var(--panel) }
.scrubber { display: flex; flex-wrap: wrap; align-items: center; gap: 8px 20px; padding: 8px 14px; border-bottom: 1px solid var(--line) }
.scrubber input { flex: 1; min-width: 12rem }
.moment { font-size: 1.6rem }
.stage { height: clamp(520px, 100dvh - 150px, 780px) }
