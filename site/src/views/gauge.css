.gauge {
  display: grid;
  flex: 1 1 13rem;
  gap: 0.4rem;
  align-content: start;
  padding: 0.8rem 0.9rem;
  border-radius: 12px;
  background: var(--baize);
}

h3, .figures { display: flex; align-items: baseline; justify-content: space-between; }
h3 { margin: 0; color: inherit; font: 700 0.95rem var(--font-sans); }
small { color: inherit; font-size: 0.78rem; font-weight: 400; }
p { margin: 0; color: var(--chalk); }
strong { font: 700 1.6rem / 1 var(--font-heading); font-variant-numeric: lining-nums; }
.working { font-size: 0.8rem; line-height: 1.35; opacity: 0.9; }

.pips { display: flex; gap: 3px; margin-block: 0.25rem; }
.pips:has(:nth-child(25)) { gap: 1px; }
i { position: relative; flex: 1; height: 0.8rem; border: 1px solid; border-radius: 2px; transition: background-color 0.3s; }
.filled { background: currentColor; }

.goal::after {
  content: "";
  position: absolute;
  inset: -6px -3.5px -6px auto;
  width: 2px;
  background: var(--chalk);
}
