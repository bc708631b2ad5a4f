.intro { margin: 0 0 0.5rem; color: var(--muted-foreground); font-size: 0.85rem; }
.scroller { position: relative; margin-bottom: 0.5rem; padding: 3px; overflow-x: auto; }

.map {
  display: grid;
  grid-template-columns: 4.6rem repeat(7, minmax(5.6rem, 1fr));
  gap: 4px;
}

.heading { align-self: center; color: var(--muted-foreground); font-size: 0.8rem; font-weight: 600; }
.size { text-align: center; }

.square {
  position: relative;
  display: grid;
  place-content: center;
  gap: 0;
  height: auto;
  min-height: 4.1rem;
  padding: 0.2rem;
  border-radius: 8px;
  line-height: 1.2;
}

button.square {
  background: color-mix(in oklab, color-mix(in oklch, var(--fail) var(--heat), var(--pass)) 30%, var(--card));
  color: var(--foreground);
}

button.square:hover { box-shadow: 0 0 0 2px var(--idle); }
button.square[aria-pressed="true"], .yours { box-shadow: 0 0 0 2px var(--foreground); }
.square small { color: inherit; font-size: 0.72rem; font-weight: 400; }
.square .harm { color: color-mix(in oklab, var(--fail) 60%, var(--foreground)); font-weight: 700; }

.star { position: absolute; top: 0.3rem; right: 0.3rem; display: grid; }
.star :global(svg), .legend :global(svg) { width: 0.95rem; height: 0.95rem; fill: #ffd84d; color: #8a6400; }

.legend { margin: 0; }
.yours { width: 0.7rem; height: 0.7rem; border-radius: 2px; }

.ramp {
  width: 3rem;
  height: 0.7rem;
  border-radius: 2px;
  background: linear-gradient(90deg in oklch, var(--pass), var(--fail));
  opacity: 0.4;
}
