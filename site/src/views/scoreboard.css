dl {
  display: flex;
  flex-wrap: wrap;
  grid-column: 1 / -1;
  gap: 0.8rem;
  margin: 0;
}

.panel { flex: 1 1 9rem; padding-block: 0.6rem; }
dt { color: var(--muted-foreground); font-size: 0.82rem; font-weight: 550; }
dd { margin: 0; }
.amount { font-size: 1.75rem; font-weight: 700; font-variant-numeric: tabular-nums; line-height: 1.15; }
.bad { color: var(--fail); }
.note { color: var(--muted-foreground); font-size: 0.78rem; }

@media (max-width: 700px) {
  dl { gap: 0.5rem; }
  .amount { font-size: 1.35rem; }
}
