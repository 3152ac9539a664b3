.answer {
  display: grid;
  gap: 0.6rem;
  align-content: start;
  /* A steady height keeps the seats below from moving under the pointer. */
  min-height: 10.25rem;
  padding: 1rem 1.25rem;
  border: 1px solid color-mix(in srgb, var(--tone) 35%, transparent);
  border-radius: 14px;
  background: color-mix(in srgb, var(--tone) 9%, var(--card));
  transition: background-color 0.3s, border-color 0.3s;
}

header { display: flex; flex-wrap: wrap; gap: 0.25rem 1rem; align-items: center; justify-content: space-between; }
h2 { margin: 0; color: var(--tone); font-size: clamp(1.6rem, 2.6vw, 2.15rem); line-height: 1.15; }
ul { display: grid; gap: 0.3rem; margin: 0; padding: 0; font-size: 0.97rem; list-style: none; }
li { display: flex; gap: 0.6rem; }
li :global(svg) { flex: none; margin-top: 0.2em; color: var(--tone); }
.urgent { --tone: var(--void); color: var(--tone); font-weight: 600; }
button { justify-self: start; }
