.stacks { display: flex; flex-direction: column; }

.lane {
  display: grid;
  grid-template-columns: 5.2rem minmax(0, 1fr) auto;
  align-items: center;
  gap: 0.75rem;
  min-height: 2.6rem;
  padding-block: 0.3rem;
}

h3 { margin: 0; font-size: 0.8rem; font-weight: 550; color: var(--muted-foreground); }
.chips { display: flex; flex-wrap: wrap; align-items: center; gap: var(--chip-gap); }

/* These lanes stay one line high, and lose the changes that are furthest from the action. */
#settled .chips, #unbatched .chips {
  flex-wrap: nowrap;
  max-width: calc(round(down, 100%, var(--chip-width) + var(--chip-gap)) + var(--chip-gap));
  margin-inline: calc(-1 * var(--chip-gap));
  padding-inline: var(--chip-gap);
  overflow-x: clip;
}

#settled .chips { justify-content: flex-end; justify-self: start; }

.lane small, .nothing { color: var(--muted-foreground); }

/* The height doesn't follow the batches, or the rest of the page would jump about. */
.under-test {
  display: flex;
  flex: 1 0 auto;
  flex-direction: column;
  height: 14.6rem;
  margin: 0.3rem 0;
  border-block: 1px dashed var(--border);
}

ol { flex: 1 1 0; min-height: 0; margin: 0; padding: 0.3rem 0; overflow-y: auto; list-style: none; }
#extra-rows { margin: 0 0 0.3rem; font-size: 0.8rem; color: var(--muted-foreground); }

li { margin: 0; }
.nothing { display: grid; place-items: center; height: 100%; }

.testing, .hoping { --tone: var(--busy); }
.halved { --tone: var(--hunt); }
.retrying { --tone: var(--doubt); }
.failed, .on_trial { --tone: var(--fail); }

.stage {
  padding: 0.15rem 0;
  border-radius: 1rem;
  background: color-mix(in oklab, var(--tone) 16%, transparent);
  color: color-mix(in oklab, var(--tone) 70%, var(--foreground));
  font-size: 0.75rem;
  font-weight: 650;
  text-align: center;
}

.stair { --room-for-words: 4.6rem; display: flex; align-items: center; gap: var(--chip-gap); }
.stair .chips { flex: none; max-width: calc(100% - var(--room-for-words) - var(--chip-gap)); }
.stair .chips:first-child { max-width: calc(100% - var(--chip-width) - var(--chip-gap)); }

/* It's as wide as the changes that it stands for. When there's no room it gives way first, and its
   words take two lines. */
.assumed {
  display: grid;
  flex: 0 1000 calc(var(--count) * (var(--chip-width) + var(--chip-gap)) - var(--chip-gap));
  place-items: center;
  min-height: 1.85rem;
  border: 1px dashed color-mix(in oklab, var(--idle) 60%, transparent);
  border-radius: 6px;
  color: var(--muted-foreground);
  font-size: 0.72rem;
  line-height: 0.8rem;
  text-align: center;
  text-wrap: balance;
}

.checks { display: flex; gap: 0.3rem; }

.lamp {
  --tone: var(--idle);
  display: flex;
  align-items: center;
  justify-content: center;
  gap: 0.2rem;
  width: 5.4rem;
  height: 1.6rem;
  border: 1px solid color-mix(in oklab, var(--tone) 45%, transparent);
  border-radius: 1rem;
  background: linear-gradient(var(--fill), var(--fill)) 0 / var(--done) 100% no-repeat;
  color: color-mix(in oklab, var(--tone) 65%, var(--foreground));
  font-size: 0.72rem;
  font-weight: 600;
  white-space: nowrap;
  --fill: color-mix(in oklab, var(--tone) 24%, transparent);
}

.lamp :global(svg) { flex: none; width: 0.8rem; height: 0.8rem; stroke-width: 3; }
.lamp small { color: inherit; font-size: inherit; }
.lamp.running { --tone: var(--busy); transition: background-size var(--minute) linear; }
.lamp.passed { --tone: var(--pass); }
.lamp.struck { --tone: var(--fail); }
.lamp.passed, .lamp.struck:not(.running) { background: var(--fill); }

@media (max-width: 700px) {
  .lane { grid-template-columns: 4.4rem minmax(0, 1fr); gap: 0.35rem 0.5rem; }
  #unbatched { grid-template-columns: 4.4rem minmax(0, 1fr) auto; }
  .checks { grid-column: 2; }
  .lamp { flex: 0 1 5.4rem; }
  .under-test { height: 21rem; }
}

@media (prefers-reduced-motion: no-preference) {
  .batch, #settled :global(.change) { animation: arrive 0.25s ease-out; }
}

@keyframes arrive {
  from { opacity: 0; translate: 0 0.5rem; }
}
