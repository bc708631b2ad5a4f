.settings { display: flex; flex-direction: column; justify-content: space-between; gap: 0.45rem; }
.settings > header { margin: 0; }

.dial { gap: 0.1rem; margin: 0; }
.dial span { display: flex; justify-content: space-between; align-items: baseline; }
.dial b { color: var(--primary-text); font: 700 1.05rem var(--font-figures); }
.dial input { width: 100%; height: 1.3rem; min-height: 0; margin: 0; }
.dial small { min-height: 2.6em; font-size: 0.76rem; line-height: 1.3; }

.limit { grid-template-columns: 1fr auto; align-items: center; gap: 0.1rem 0.5rem; margin: 0; }
.limit span { grid-area: 1 / 1; }
.limit select { grid-area: 1 / 2; height: 2rem; min-height: 0; padding-block: 0; font-size: 0.88rem; }
.limit small { grid-column: 1 / -1; font-size: 0.76rem; line-height: 1.3; }

fieldset { display: flex; flex-flow: row wrap; gap: 0.2rem 1.2rem; margin: 0; padding: 0; border: 0; }
legend { margin-bottom: 0.25rem; font-size: 0.93rem; }
