@import "stet/look";

@palette { color: #2563c9; gray: cool }

:root {
  --font-size: 15px;
  --font-figures: ui-monospace, "SF Mono", "Cascadia Mono", Menlo, Consolas, monospace;
  --gutter: clamp(0.75rem, 2vw, 1.5rem);
  --chip-width: 2.4rem;
  --chip-gap: 0.25rem;

  /* A color means the same thing everywhere on the page. */
  --pass: #15935a;
  --fail: #d93547;
  --busy: #2b6fe0;
  --hunt: #8450d8;
  --doubt: #c47a06;
  --idle: #7a8597;

  --tone: var(--idle);

  --backdrop: #eef1f6;
  --plank: #cfa775;
}

@media screen and (prefers-color-scheme: dark) {
  :root {
    --pass: #3ecf8e;
    --fail: #ff6b7a;
    --busy: #62a3ff;
    --hunt: #b893ff;
    --doubt: #f7b93e;
    --idle: #7f8ba0;
    --backdrop: #080b11;
    --plank: #7a5a38;
  }
}

:root, body { background: var(--backdrop); }

main {
  display: grid;
  grid-template-columns: minmax(0, 1fr) 21rem;
  gap: 0.8rem;
  max-width: 100rem;
  margin: 0 auto;
  padding: 0.8rem var(--gutter) 2rem;
}

.panel {
  min-width: 0;
  padding: 0.85rem 1.1rem;
  border: 1px solid var(--border);
  border-radius: 12px;
  background: var(--card);
}

.panel.full { grid-column: 1 / -1; }

.panel > header {
  display: flex;
  flex-wrap: wrap;
  align-items: center;
  gap: 0.2rem 0.75rem;
  min-height: 2rem;
  margin-bottom: 0.4rem;
}

.panel > header h2 { margin: 0; font-size: 1rem; }
.panel > header > p { flex: 1 1 12rem; margin: 0; font-size: 0.82rem; color: var(--muted-foreground); }

/* The tabs' contents are all about this tall, so that switching doesn't move the page. */
.panel [role="tabpanel"] { min-height: 23rem; padding: 0.8rem 0 0; }

.legend {
  display: flex;
  flex-wrap: wrap;
  align-items: center;
  gap: 0.3rem 1rem;
  margin-bottom: 0.5rem;
  color: var(--muted-foreground);
  font-size: 0.8rem;
}

.legend > span { display: flex; align-items: center; gap: 0.35rem; }

@media (max-width: 1000px) {
  main { grid-template-columns: minmax(0, 1fr); }
}

@media (max-width: 700px) {
  .panel { padding-inline: 0.75rem; }
}
