/* Lengths in cqw are hundredths of the diagram's width, as the table's SVG units are. */
.place {
  --reach: 40.5cqw;
  --size: min(10cqw, 225cqw / var(--seats));
  position: absolute;
  top: calc(50% + var(--y) * var(--reach) - var(--size) / 2);
  left: calc(50% + var(--x) * var(--reach) - var(--size) / 2);
  width: var(--size);
  transition: top 0.35s, left 0.35s;
}

.away { --reach: 44.5cqw; }

.chair {
  display: grid;
  place-items: center;
  width: var(--size);
  min-width: 0;
  height: var(--size);
  min-height: 0;
  padding: 0;
  border: 2px solid var(--tone);
  border-radius: 50%;
  background: var(--tone);
  color: var(--card);
  transition: background-color 0.25s, scale 0.15s;
}

button.chair:hover { scale: 1.1; }
.chair :global(svg) { display: block; width: calc(var(--size) * 0.52); height: auto; stroke-width: 2.25; }
.sample { --size: 1.4rem; flex: none; }
.sample :global(svg) { color: inherit; }
kbd { margin-inline-start: auto; }

.status-yes { --tone: var(--yes); }
.status-no { --tone: var(--no); }
.status-abstain, .status-absent, .status-vacant { --tone: var(--abstain); }
.status-waiting { --tone: var(--open); }
.status-recused, .status-recused_away { --tone: var(--recused); }
.status-waiting { background: var(--card); color: var(--tone); }
.status-absent, .status-recused_away { border-style: dashed; background: none; color: var(--tone); }
.status-vacant { border: 1px dotted; background: none; color: var(--tone); }

.name-card {
  position: absolute;
  top: 92%;
  left: 50%;
  max-width: 14cqw;
  padding: 0 0.45em;
  overflow: hidden;
  border: 1px solid var(--border);
  border-radius: 0.35em;
  background: var(--card);
  font-size: max(0.65rem, 2.4cqw);
  line-height: 1.35;
  text-overflow: ellipsis;
  white-space: nowrap;
  translate: -50%;
  pointer-events: none;
}

.away .name-card { color: var(--muted-foreground); }

.guess {
  display: inline-grid;
  place-content: center;
  width: 1.35em;
  height: 1.35em;
  border: 1px solid var(--card);
  border-radius: 50%;
  background: var(--void);
  color: var(--card);
  font-weight: 700;
  line-height: 1;
}

.place > .guess {
  position: absolute;
  top: -14%;
  right: -14%;
  font-size: max(0.55rem, var(--size) * 0.36);
  pointer-events: none;
}

/* The mark would hide a small chair, so there it stands between the chair and the table. */
.crowded > .guess {
  inset: calc(50% - var(--y) * (50% + 0.5em)) auto auto calc(50% - var(--x) * (50% + 0.5em));
  translate: -50% -50%;
}
