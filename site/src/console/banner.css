.banner {
  display: flex;
  flex-wrap: wrap;
  justify-content: end;
  align-items: center;
  gap: 6px 12px;
  min-height: 58px;
  padding: 8px 14px;
  border-bottom: 1px solid var(--line);
  color: var(--muted-foreground);
  transition: background-color 0.3s;
}

.banner > :global(svg) { flex: none }
p { flex: 1 1 10rem; margin: 0; line-height: 1.35 }
.actions { display: flex; gap: 8px }
.calling { background: #12323d; color: var(--foreground) }
.grave { background: #4a2023 }
