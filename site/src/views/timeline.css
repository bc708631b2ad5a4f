.legend i.bar { position: relative; inset: auto; width: 1.3rem; height: 0.7rem; }
.legend i.verdict { position: static; height: 0.9rem; }
.legend label { margin-left: auto; font-size: inherit; }

.timeline { display: grid; grid-template-columns: auto minmax(0, 1fr); gap: 0.6rem; --lane: 1.75rem; }
.names, .plot { padding-block: 1.2rem; }
.names { display: grid; grid-auto-rows: var(--lane); align-items: center; font-size: 0.76rem; }
.plot { position: relative; overflow: hidden; }
.track { position: relative; height: var(--lane); }

.bar {
  --tone: var(--idle);
  position: absolute;
  inset-block: 0.25rem;
  border-right: 1px solid var(--card);
  border-radius: 3px;
  background: var(--tone);
}

.running { --tone: var(--busy); }
.passed { --tone: var(--pass); }
.failed { --tone: var(--fail); }

.wasted {
  background: repeating-linear-gradient(-45deg, var(--tone) 0 1.5px, transparent 1.5px 4.5px);
  opacity: 0.75;
}

.flake::after {
  content: "";
  position: absolute;
  inset: 0;
  width: 0.45rem;
  height: 0.45rem;
  margin: auto;
  border-radius: 50%;
  background: #ffd84d;
  box-shadow: 0 0 0 1px #5c4300;
}

.verdict, .now { position: absolute; inset-block: 1rem 1.2rem; pointer-events: none; }
.verdict { border-left: 1.5px dashed var(--fail); }
.now { border-left: 2px solid var(--foreground); }

.verdict span {
  position: absolute;
  bottom: 100%;
  translate: -50%;
  background: var(--card);
  color: var(--fail);
  font: 700 0.68rem var(--font-figures);
}
