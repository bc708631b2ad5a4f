.tick { position: absolute; inset: 0; pointer-events: none; }

.tick::before {
  content: "";
  position: absolute;
  inset-block: 0 0.95rem;
  left: var(--at);
  border-left: 1px solid var(--border);
}

/* An hour is centered under its line, unless that would take it past the end of the plot. */
span {
  position: absolute;
  bottom: 0;
  left: min(var(--at) - 2.5ch, 100% - 5ch - 1px);
  color: var(--muted-foreground);
  font: 0.7rem var(--font-figures);
}

/* A day that runs to midnight has eight of them. */
@media (max-width: 700px) {
  span { font-size: 0.62rem; }
}
