header {
  position: sticky;
  top: 0;
  z-index: 5;
  display: flex;
  flex-wrap: wrap;
  align-items: center;
  gap: 0.5rem 1.5rem;
  padding: 0.6rem var(--gutter);
  border-bottom: 1px solid var(--border);
  background: var(--card);
}

hgroup { margin: 0 auto 0 0; }
hgroup p { margin: 0; font-size: 0.8rem; color: var(--muted-foreground); }

h1 {
  display: flex;
  align-items: center;
  gap: 0.5rem;
  margin: 0;
  font-size: 1.15rem;
}

h1 :global(svg) { color: var(--primary-text); }

.cluster { display: flex; align-items: center; gap: 0.3rem; }
.cluster select { width: auto; }

.clock { display: grid; margin: 0 0.5rem 0 0; line-height: 1.1; }
.clock small { font-size: 0.7rem; color: var(--muted-foreground); }
.clock span { font: 650 1.35rem/1.1 var(--font-figures); }

@media (900px < width < 1260px) {
  header { column-gap: 0.75rem; }
  hgroup p { display: none; }
}

@media (max-width: 900px) {
  header { position: static; }
}

.xray[aria-pressed="true"] { background: var(--hunt); color: var(--card); }
