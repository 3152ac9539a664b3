.boardroom { display: flex; flex-wrap: wrap; gap: 1rem; align-items: center; justify-content: center; }
.diagram { position: relative; flex: 100 1 21rem; max-width: 36rem; aspect-ratio: 1; container-type: inline-size; }
.diagram > svg { display: block; width: 100%; height: 100%; }

.wood { fill: #7a5234; stroke: #5c3b22; stroke-width: 0.4; filter: drop-shadow(0 0.8px 1px #0005); }
.baize { fill: var(--baize); stroke: #4a2f1a; stroke-width: 0.4; }

.counted, .denominator_only, .left_out {
  fill: currentColor;
  stroke: currentColor;
  stroke-width: 0.35;
  stroke-linejoin: round;
  transition: fill-opacity 0.3s, stroke-opacity 0.3s;
}

.denominator_only { fill-opacity: 0.1; }
.left_out { fill-opacity: 0; stroke-opacity: 0; }

.score {
  position: absolute;
  inset: 0;
  display: grid;
  place-content: center;
  margin: 0;
  color: var(--chalk);
  font-size: 3.2cqw;
  text-align: center;
}

.score strong { font: 700 11cqw / 1.05 var(--font-heading); font-variant-numeric: lining-nums; }

.key { display: flex; flex: 1 1 13.5rem; flex-wrap: wrap; gap: 0.6rem; }
.legend { display: flex; flex: 1 1 100%; flex-wrap: wrap; gap: 0.25rem 1rem; margin: 0; padding: 0; font-size: 0.82rem; }
.legend li { display: flex; gap: 0.5rem; align-items: center; }
.legend svg { width: 1.75rem; border-radius: 4px; background: var(--baize); color: var(--chalk); }
.footnote { flex: 1 1 100%; }
