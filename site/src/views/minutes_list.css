ol { display: grid; grid-template-columns: minmax(0, 1fr); gap: 0.75rem; margin: 0; padding: 0; list-style: none; }

li {
  display: grid;
  gap: 0.4rem;
  margin: 0;
  padding: 0.75rem 1rem;
  border-inline-start: 4px solid var(--tone);
  border-radius: 8px;
  background: var(--paper);
}

header { display: flex; flex-wrap: wrap; gap: 0.25rem 0.6rem; align-items: center; }
header button { margin-inline-start: auto; }
h3 { margin: 0; font-size: 1rem; }
li p { margin: 0; font: 1.05rem / 1.55 var(--font-heading); overflow-wrap: anywhere; }
li .roll { color: var(--muted-foreground); font-size: 0.97rem; }
