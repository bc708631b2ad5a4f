.inspector { width: min(38rem, 100vw - 1.5rem); max-width: none; }

/* Only the evidence scrolls, so the name is always in sight with the buttons that act on it. */
@media screen {
  .inspector { display: flex; flex-direction: column; }
  .evidence { flex: auto; margin: 0 -0.3rem; padding: 0 0.3rem; overflow-y: auto; }
}

.verdict, .other-try, .truth { margin-bottom: 1rem; }
h3 { margin: 1rem 0 0.3rem; font-size: 0.9rem; }

.verdict {
  --tone: var(--idle);
  padding: 0.7rem 0.9rem;
  border-radius: 10px;
  background: color-mix(in oklab, var(--tone) 13%, transparent);
}

.verdict.pass, .passed { --tone: var(--pass); }
.verdict.fail, .failed { --tone: var(--fail); }
.running { --tone: var(--busy); }
.verdict p { margin: 0; }

.witnesses { display: flex; flex-wrap: wrap; gap: 0.2rem 1rem; margin: 0.5rem 0 0; padding: 0; list-style: none; }
.witnesses li { display: flex; align-items: center; gap: 0.25rem; margin: 0; font-size: 0.88rem; font-weight: 600; }
.witnesses :global(svg) { color: var(--tone); stroke-width: 3; }

.truth { display: flex; align-items: baseline; gap: 0.5rem; }
.truth :global(svg) { flex: none; color: var(--hunt); translate: 0 0.15rem; }

.runs { max-height: 13rem; margin: 0; padding: 0; overflow-y: auto; list-style: none; }

.runs li {
  display: grid;
  grid-template-columns: 3rem 4rem 5rem 1fr;
  align-items: baseline;
  gap: 0.4rem;
  margin: 0;
  padding: 0.22rem 0;
  border-top: 1px solid var(--border);
  font-size: 0.84rem;
}

.at { color: var(--muted-foreground); font: 0.76rem var(--font-figures); }
.outcome { color: color-mix(in oklab, var(--tone, var(--idle)) 75%, var(--foreground)); font-weight: 600; }
.void .outcome { color: var(--muted-foreground); font-weight: 400; }

@media screen and (max-height: 30rem) {
  /* If it shrank for a new try, the rest of a double click would fall outside and close it. */
  .inspector { height: 100%; padding-block: 0.9rem; }
  hgroup { margin-bottom: 0.6rem; }
  footer { margin-top: 0.6rem; }

  /* The list would be taller than the box that it scrolls in. */
  .runs { max-height: none; }
}
