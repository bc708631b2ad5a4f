.change {
  position: relative;
  display: inline-grid;
  flex: none;
  place-items: center;
  width: var(--chip-width);
  height: 1.85rem;
  min-height: 0;
  padding: 0;
  border: 1px solid color-mix(in oklab, var(--tone) 55%, transparent);
  border-radius: 6px;
  background: color-mix(in oklab, var(--tone) 16%, var(--card));
  color: var(--foreground);
  font: 600 0.78rem var(--font-figures);
}

.change:hover { border-color: var(--tone); box-shadow: 0 0 0 1px var(--tone); }

.accepted { --tone: var(--pass); }
.rejected { --tone: var(--fail); }
.withdrawn { --tone: var(--idle); }
.rejected, .withdrawn { text-decoration: line-through; }
.wronged { --tone: var(--doubt); }

.mark {
  position: absolute;
  top: -0.4rem;
  right: -0.25rem;
  z-index: 1;
  display: grid;
  padding: 2px;
  border-radius: 50%;
  color: var(--card);
}

.mark :global(svg) { width: 0.7rem; height: 0.7rem; stroke-width: 2.6; }
.bug { background: var(--fail); }
.clash { background: var(--hunt); }
