@import "stet/look";

@palette { color: #1f5c4a; gray: warm }

:root {
  --font-heading: "Iowan Old Style", Charter, "Palatino Linotype", Georgia, "Liberation Serif", serif;
  --paper: light-dark(#f6f2e9, #161715);
  --baize: #173f35;
  --chalk: #f7f3e8;
  --yes: light-dark(#17703f, #62cf90);
  --no: light-dark(#b3322a, #f58d82);
  --open: light-dark(#25508f, #93b9f5);
  --void: light-dark(#8f5200, #f0b65a);
  --abstain: light-dark(#5d6570, #aab2bd);
  --recused: light-dark(#7345a8, #c4a3f0);
}

html { background: var(--paper); font-variant-numeric: lining-nums tabular-nums; }
h2 { font-family: var(--font-heading); }

.tone-carries { --tone: var(--yes); }
.tone-defeated { --tone: var(--no); }
.tone-void { --tone: var(--void); }
.tone-open { --tone: var(--open); }
.tone-mismatch { --tone: var(--abstain); }

.ring-quorum { color: #9fd6f5; }
.ring-majority { color: #f7cd62; }

.tag {
  padding: 0.15rem 0.6rem;
  border-radius: 1rem;
  background: var(--tone);
  color: var(--card);
  font-size: 0.8rem;
  font-weight: 600;
  white-space: nowrap;
}

.panel {
  display: grid;
  grid-template-columns: minmax(0, 1fr);
  gap: 0.9rem;
  align-content: start;
  padding: 1rem;
  border: 1px solid var(--border);
  border-radius: 14px;
  background: var(--card);
}

.panel h2 { margin: 0; font-size: 1.3rem; }
.panel tr { --row-background: var(--card); }
.panel td { text-wrap: balance; }
.hint { margin: 0; color: var(--muted-foreground); font-size: 0.82rem; }

.group { display: grid; gap: 0.55rem; }
.group + .group { padding-top: 0.9rem; border-top: 1px solid var(--border); }

.group h3 {
  display: flex;
  align-items: baseline;
  justify-content: space-between;
  margin: 0;
  font: 700 0.75rem var(--font-sans);
  letter-spacing: 0.07em;
  text-transform: uppercase;
}

.group h3 small { color: var(--muted-foreground); font: 400 0.82rem var(--font-sans); letter-spacing: 0; text-transform: none; }

/* This keeps a focused control from being scrolled in under the ticker. */
@media (max-width: 47rem) {
  html { scroll-padding-bottom: 5rem; }
}

@media (prefers-reduced-motion: reduce) {
  * { transition: none !important; }
}
