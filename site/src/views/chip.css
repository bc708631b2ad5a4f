.change {
  position: relative;
  display: inline-grid;
  flex: none;
  place-items: center;
  width: var(--chip-width);
  height: 1.85rem;
  min-height: 0;
  padding: 0;
  border: 1px solid color-mix(in oklab, var(--tone) 55%, transparent);
  border-radius: 6px;
  background: color-mix(in oklab, var(--tone) 16%, var(--card));
  color: var(--foreground);
  font: 600 0.78rem var(--font-figures);
}

.accepted { --tone: var(--pass); }
.rejected { --tone: var(--fail); }
.withdrawn { --tone: var(--idle); }
.rejected, .withdrawn { text-decoration: line-through; }
