h3 { margin: 0 auto 0 0; color: var(--foreground); font-size: 0.85rem; }

.chart { display: grid; grid-template-columns: 1.8rem minmax(0, 1fr); gap: 0.5rem; height: 9rem; margin-bottom: 0.6rem; }

.scale {
  display: grid;
  align-content: space-between;
  margin-block: -0.45rem 0.75rem;
  color: var(--muted-foreground);
  font: 0.7rem var(--font-figures);
  text-align: right;
}

.plot { position: relative; }

.field {
  position: absolute;
  inset: 0 0 1.2rem;
  border-block: 1px solid var(--border);
  background: linear-gradient(var(--border), var(--border)) center / 100% 1px no-repeat;
}

svg { display: block; width: 100%; height: 100%; overflow: visible; }

.area {
  fill: color-mix(in oklab, var(--busy) 22%, transparent);
  stroke: var(--busy);
  stroke-width: 1.5;
  vector-effect: non-scaling-stroke;
}

.dot { width: 6px; height: 6px; border-radius: 50%; background: var(--pass); }
.rejected { z-index: 1; width: 9px; height: 9px; border-radius: 1px; background: var(--fail); }
.wronged { background: var(--doubt); rotate: 45deg; }
.field .dot { position: absolute; translate: -50% 50%; }

.setting { width: 6px; height: 0.9rem; border-left: 2px dotted var(--hunt); }
.field .setting { position: absolute; top: 0; height: 100%; }
