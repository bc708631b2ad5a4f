.log { display: flex; flex-direction: column; }

/* It takes its height from the panel beside it. */
ol { flex: 1 1 auto; height: 18rem; margin: 0; padding: 0; overflow-y: auto; list-style: none; }

.line {
  display: grid;
  grid-template-columns: auto 1rem 1fr;
  align-items: baseline;
  gap: 0.45rem;
  margin: 0;
  padding: 0.3rem 0;
  border-top: 1px solid var(--border);
  font-size: 0.82rem;
  line-height: 1.35;
}

.at { color: var(--muted-foreground); font: 0.74rem var(--font-figures); }
.pass { color: var(--pass); }
.hunt { color: var(--hunt); }
.fail { color: var(--fail); }
.doubt { color: var(--doubt); }
