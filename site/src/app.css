.page { max-width: 88rem; margin: 0 auto; padding: 0 1.25rem 2rem; }
main { display: grid; grid-template-columns: minmax(0, 1fr); gap: 1.25rem; }

.masthead {
  display: flex;
  flex-wrap: wrap;
  gap: 0.5rem 1.5rem;
  align-items: center;
  justify-content: space-between;
  padding: 0.9rem 0;
}

h1 { display: flex; gap: 0.6rem; align-items: center; min-width: 18.25rem; margin: 0; font-size: 1.4rem; }
h1 :global(svg) { color: var(--primary-text); }

.motion { display: flex; flex: 1 1 14rem; gap: 0.6rem; align-items: baseline; color: var(--muted-foreground); }

.motion input {
  flex: 1;
  min-width: 0;
  border-width: 0 0 1px;
  border-radius: 0;
  background: none;
  box-shadow: none;
  color: var(--foreground);
  font: italic 1.15rem var(--font-heading);
  text-overflow: ellipsis;
}

.workspace {
  display: grid;
  grid-template: "room stage bylaws" / 18.5rem minmax(0, 1fr) 18.5rem;
  gap: 1.25rem;
  align-items: start;
}

.stage { grid-area: stage; display: grid; gap: 0.5rem; }
.stale { opacity: 0.25; filter: grayscale(1) blur(2px); }
.room { grid-area: room; }
/* The button overhangs the heading's line, so that it doesn't push "Record this motion" down. */
.title { display: flex; align-items: center; justify-content: space-between; }
.title > :global(button) { margin-block: -0.6rem; }
.bylaws { grid-area: bylaws; }
.what-if { display: grid; grid-template-columns: minmax(0, 1fr); gap: 1.25rem; }
footer.hint { max-width: 46rem; margin: 1.5rem auto 0; text-align: center; }

@media (max-width: 72rem) {
  .workspace { grid-template: "room stage" auto "bylaws stage" 1fr / 18.5rem minmax(0, 1fr); }
}

/* The map stands beside both tables, and the minutes run underneath. */
@media (min-width: 66rem) {
  .what-if { grid-template-columns: minmax(0, 5fr) minmax(0, 6fr); }
  .what-if > :global(:first-child) { grid-row: span 2; }
  .what-if > :global(:last-child) { grid-column: span 2; }
}

@media (max-width: 47rem) {
  .page { padding-inline: 0.75rem; }
  .workspace { grid-template: "stage" "room" "bylaws" / minmax(0, 1fr); }
}
