.legend i.bar, .legend i.spell { position: relative; inset: auto; width: 1.3rem; height: 0.7rem; }
.legend i.verdict { position: static; height: 0.9rem; }
.legend label { margin-left: auto; font-size: inherit; }

.timeline { display: grid; grid-template-columns: auto minmax(0, 1fr); gap: 0.6rem; --lane: 1.75rem; }
.names, .plot { padding-bottom: 1.2rem; }
.names { display: grid; grid-auto-rows: var(--lane); align-content: end; align-items: center; font-size: 0.76rem; }
.names span { white-space: nowrap; }
.held { color: color-mix(in oklab, var(--doubt) 75%, var(--foreground)); font-weight: 650; }
.held :global(svg) { width: 0.7rem; height: 0.7rem; margin-left: 0.15rem; stroke-width: 2.6; }
.plot { position: relative; }
.lanes { position: relative; container-type: inline-size; isolation: isolate; overflow: clip; }
.track { position: relative; z-index: -1; height: var(--lane); }

.bar {
  --tone: var(--idle);
  position: absolute;
  inset-block: 0.25rem;
  border-right: 1px solid var(--card);
  border-radius: 3px;
  background: var(--tone);
}

.running { --tone: var(--busy); }
.passed { --tone: var(--pass); }
.failed { --tone: var(--fail); }

.wasted {
  background: repeating-linear-gradient(-45deg, var(--tone) 0 1.5px, transparent 1.5px 4.5px);
  opacity: 0.75;
}

.flake::after {
  content: "";
  position: absolute;
  inset: 0;
  width: 0.45rem;
  height: 0.45rem;
  margin: auto;
  border-radius: 50%;
  background: #ffd84d;
  box-shadow: 0 0 0 1px #5c4300;
}

.spell {
  position: absolute;
  inset-block: 0.25rem;
  border-left: 2px solid var(--doubt);
  background: color-mix(in oklab, var(--doubt) 28%, transparent);
}

.rejections {
  display: grid;
  grid-auto-flow: dense;
  grid-auto-rows: 1rem;
  grid-template-columns: repeat(var(--minutes), minmax(0, 1fr));
  min-height: 1.2rem;
  font: 700 0.68rem var(--font-figures);
}

/* A slot holds its label and a gap, and stays inside the plot. tan(atan2(a, b)) is a / b for lengths. */
.slot {
  --half: round(up, var(--minutes) * tan(atan2((var(--letters) + 1) * 1ch, 100cqw)) / 2, 1);
  grid-column: calc(1 + clamp(0, var(--at) - var(--half), var(--minutes) - 2 * var(--half))) / span calc(2 * var(--half));
  padding-top: 1rem;
}

/* These lines start where they stand, and run down to the foot of the lanes. */
.verdict, .now { position: absolute; height: 100%; pointer-events: none; }
.verdict { border-left: 1.5px dashed var(--fail); }
.now { border-left: 2px solid var(--foreground); }

.verdict span {
  --room: calc(100cqw * var(--at) / var(--minutes));
  position: absolute;
  bottom: 100%;
  z-index: 1;
  translate: clamp(-1 * var(--room), -50%, 100cqw - var(--room) - 100% - 2px);
  background: var(--card);
  color: var(--fail);
}
