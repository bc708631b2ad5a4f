.report {
  display: grid;
  flex: 1;
  grid-template-rows: auto 1fr auto auto;
  gap: 0.7rem;
  margin-top: 0.3rem;
  padding-top: 0.8rem;
  border-top: 1px dashed var(--border);
}

h3 { margin: 0; font-size: 1.1rem; }
.cards { display: grid; grid-template-columns: repeat(auto-fit, minmax(13rem, 1fr)); gap: 0.7rem; }
.outcome { min-height: 9rem; padding: 0.7rem 0.9rem; border: 1px solid var(--border); border-radius: 10px; }
#yours { border-color: var(--busy); background: color-mix(in oklab, var(--busy) 8%, transparent); }

h4 { display: grid; margin: 0 0 0.3rem; font-size: 0.95rem; }
h4 small { color: var(--muted-foreground); font-size: 0.78rem; font-weight: 400; }
p { margin: 0; font-size: 0.88rem; }
b { font-size: 1.4rem; }
