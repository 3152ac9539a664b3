.minutes {
  margin: 0;
  padding: 1rem 1.25rem;
  border-radius: 8px;
  background: var(--paper);
  font: 1.1rem / 1.6 var(--font-heading);
  overflow-wrap: anywhere;
}
