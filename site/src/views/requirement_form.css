.segmented { display: grid; grid-template-columns: repeat(3, 1fr); width: 100%; }
.segmented button { padding-inline: 0; }
.fractions { display: grid; grid-template-columns: 5.25rem repeat(4, 1fr); gap: 0.2rem; }
.fractions :global(input) { min-width: 0; padding-inline: 0.25rem; font-weight: 600; text-align: center; }
.fractions button { min-width: 0; padding-inline: 0; }
.shortcuts { grid-column: span 4; padding-inline-start: 0.5rem; }
.problem { color: var(--no); }
