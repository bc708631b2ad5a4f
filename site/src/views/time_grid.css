.tick {
  position: absolute;
  inset-block: 0;
  border-left: 1px solid var(--border);
  pointer-events: none;
}

span {
  position: absolute;
  bottom: 0;
  left: 0.25rem;
  color: var(--muted-foreground);
  font: 0.7rem var(--font-figures);
}
