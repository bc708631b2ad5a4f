.racks {
  display: grid;
  grid-template-columns: repeat(auto-fit, minmax(min(19.5rem, 100%), 1fr));
  gap: 1rem 1.5rem;
}

h3 { margin: 0; font-size: 0.85rem; }
h3 small { font-weight: 400; color: var(--muted-foreground); }

ul { display: grid; grid-template-columns: repeat(4, minmax(0, 1fr)); margin: 0; padding: 0; list-style: none; }
li { display: grid; align-content: start; justify-items: center; gap: 0.25rem; margin: 0; }

/* The stands' bottom edges join up to make the plank. */
.stand {
  display: grid;
  place-items: end center;
  width: 100%;
  height: 8.1rem;
  margin-bottom: 0.25rem;
  border-bottom: 7px solid var(--plank);
}

.handset {
  display: grid;
  grid-template-rows: auto 1fr;
  width: 4.4rem;
  height: var(--height);
  padding: 0 3px var(--chin);
  border-radius: var(--corner);
  background: var(--case);
  box-shadow: inset 0 0 0 1px rgb(255 255 255 / 0.2);
  transform-origin: bottom;
  transition: transform 0.3s, opacity 0.3s;
}

.lark { --case: #232a38; --height: 7.3rem; --corner: 14px; --chin: 3px; }
.heron { --case: #2f5560; --height: 6.9rem; --corner: 7px; --chin: 7px; }
.dodo { --case: #5b4a55; --height: 6.4rem; --corner: 12px; --chin: 17px; }

/* The Dodo is old enough to have a home button. */
.dodo .handset {
  background: radial-gradient(circle at 50% calc(100% - 8.5px), #a5929e 4.5px, transparent 5.5px), var(--case);
}

.stowed .handset { opacity: 0.35; transform: scale(0.82); }

.handset b { padding: 2px 0 1px; color: #e8edf5; font-size: 0.66rem; font-weight: 600; text-align: center; }

.screen {
  display: grid;
  place-content: center;
  justify-items: center;
  gap: 0.15rem;
  border-radius: max(3px, calc(var(--corner) - var(--chin)));
  background: #0c111b;
  color: #8c98ad;
  font: 600 0.64rem var(--font-figures);
  white-space: nowrap;
}

/* A stack with gaps in it has a longer name, which the change's own dialog gives in full. */
.stack-name {
  display: -webkit-box;
  overflow: hidden;
  line-height: 1.2;
  text-align: center;
  white-space: normal;
  -webkit-box-orient: vertical;
  -webkit-line-clamp: 3;
}

.screen :global(svg) { width: 1.7rem; height: 1.7rem; stroke-width: 3; }
.figure { font-size: 0.85rem; }

.running {
  background: linear-gradient(#2b6fe0, #2b6fe0) bottom / 100% var(--done) no-repeat, #14284d;
  color: white;
  transition: background-size var(--minute) linear;
}

.passed { background: #12804f; color: white; }
.failed { background: #cc2f41; color: white; }
.stopped { background: #4c5668; color: white; }
.locked { background: #f7b93e; color: #3d2a00; }

select {
  width: calc(100% - 0.3rem);
  height: 1.8rem;
  min-height: 0;
  padding: 0 0 0 0.4rem;
  font-size: 0.75rem;
}

.alarms { color: var(--muted-foreground); font-size: 0.72rem; white-space: nowrap; }
.alarms.some { color: color-mix(in oklab, var(--doubt) 75%, var(--foreground)); font-weight: 650; }

.standing { color: var(--muted-foreground); font-size: 0.72rem; line-height: 1.25; text-align: center; }
.standing b { display: block; }
.held { color: color-mix(in oklab, var(--doubt) 75%, var(--foreground)); font-weight: 650; }
.stand-in { color: var(--foreground); }
button { height: 1.7rem; min-height: 0; padding: 0 0.5rem; font-size: 0.75rem; }
.reprieve { margin: 0.5rem 0 0; font-size: 0.78rem; line-height: 1.3; }

.flakiness { display: grid; gap: 0; width: calc(100% - 0.6rem); margin: 0; text-align: center; }
.flakiness small { color: var(--hunt); font-size: 0.72rem; font-weight: 650; }
.flakiness input { width: 100%; height: 1.2rem; min-height: 0; margin: 0; }

/* There's room for the duty's name or for the arrow, but not both. */
@media (max-width: 1250px) {
  select { padding: 0; background-image: none; text-align: center; }
  .alarms, .standing { font-size: 0.68rem; }
}
