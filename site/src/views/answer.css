.answer {
  display: grid;
  gap: 0.6rem;
  align-content: start;
  /* A steady height keeps the seats below from moving under the pointer. */
  min-height: 11.75rem;
  padding: 1rem 1.25rem;
  border: 1px solid color-mix(in srgb, var(--tone) 35%, transparent);
  border-radius: 14px;
  background: color-mix(in srgb, var(--tone) 9%, var(--card));
  transition: background-color 0.3s, border-color 0.3s;
}

header { display: flex; flex-wrap: wrap; gap: 0.25rem 1rem; align-items: center; justify-content: space-between; }
h2 { margin: 0; color: var(--tone); font-size: clamp(1.6rem, 2.6vw, 2.15rem); line-height: 1.15; }
ul { display: grid; gap: 0.3rem; margin: 0; padding: 0; font-size: 0.97rem; list-style: none; }
li { display: flex; gap: 0.6rem; }
li :global(svg) { flex: none; margin-top: 0.2em; color: var(--tone); }
.urgent { --tone: var(--void); color: var(--tone); font-weight: 600; }
button { justify-self: start; }

/* The tag isn't dimmed, since it says why the rest is. */
.pending, .pending .urgent { --tone: var(--abstain); }
.pending h2, .pending > :not(header) { opacity: 0.4; }

.ticker {
  position: sticky;
  bottom: 0.5rem;
  z-index: 5;
  display: none;
  justify-content: space-between;
  margin: 1rem 0 0;
  padding: 0.7rem 1rem;
  border-radius: 12px;
  background: var(--tone);
  box-shadow: 0 2px 12px #0004;
  color: var(--card);
  font-size: 1rem;
  font-weight: 600;
}

@media screen and (max-width: 47rem) {
  .ticker { display: flex; }
  .answer { padding-inline: 1rem; }
  header { column-gap: 0.5rem; }
  h2 { font-size: 1.4rem; }
  ul { font-size: 0.9rem; }
}
