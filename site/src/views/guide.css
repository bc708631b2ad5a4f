.guide { width: min(42rem, 100vw - 1.5rem); max-width: none; font-size: 0.93rem; }
h2 { outline: none; }
h3 { margin: 1rem 0 0.3rem; font-size: 0.98rem; }
ol, ul { margin: 0; }
