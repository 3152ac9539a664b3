.stepper { display: flex; gap: 0.5rem; align-items: center; justify-content: space-between; }
.name { line-height: 1.2; }

.control {
  display: flex;
  flex: none;
  border: 1px solid var(--input);
  border-radius: 8px;
  background: var(--card);
}

button { display: grid; place-items: center; width: 1.9rem; border-radius: 7px; color: var(--muted-foreground); }
button:enabled:hover { background: var(--muted); color: var(--foreground); }
button:disabled { opacity: 0.35; }

.control :global(input) {
  width: 2rem;
  min-height: 2.1rem;
  padding: 0;
  border: 0;
  background: none;
  box-shadow: none;
  font-weight: 600;
  text-align: center;
}

@media (pointer: coarse) {
  button { width: 2.75rem; }
  .control :global(input) { min-height: 2.6rem; }
}
