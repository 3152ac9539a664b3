section.panel { grid-template-rows: auto auto 1fr auto; }

.chart {
  align-self: center;
  display: grid;
  grid-template-columns: auto minmax(0, min(26rem, 5.75rem * var(--steps) + 2.5rem));
  justify-content: center;
  align-items: center;
}

.axis, .tick { color: var(--muted-foreground); font-size: 0.78rem; text-align: center; white-space: nowrap; }
.upright { writing-mode: vertical-rl; rotate: 180deg; }
.level { grid-column: 2; }
.tick { display: grid; place-content: center; }

.map {
  display: grid;
  grid-template: repeat(var(--steps), minmax(0, 1fr)) 1.4rem / 1.4rem repeat(var(--steps), minmax(0, 1fr));
  gap: 4px;
  aspect-ratio: 1;
  container-type: size;
}

.tile {
  display: grid;
  place-content: center;
  overflow: hidden;
  border-radius: 14%;
  background: color-mix(in srgb, var(--tone) 16%, var(--card));
  color: var(--tone);
  font-size: min(1.2rem, 26cqw / var(--steps));
  line-height: 1.15;
  text-align: center;
}

/* The tiles that carry are solid, so that the boundary shows without relying on hue. */
.tile.tone-carries { background: var(--tone); color: var(--card); }
.dense .map { gap: 1px; }
.dense .tile { font-size: calc(50cqw / var(--steps)); }

.totals { display: flex; flex-wrap: wrap; gap: 0.25rem 1rem; justify-content: center; margin: 0; padding: 0; list-style: none; }
.totals li { color: var(--tone); font-weight: 600; }
