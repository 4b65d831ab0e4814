/* These take turns under the map, and are the same height so that it doesn't jump. */
.timeline, .picking-bar {
  display: flex;
  flex: none;
  align-items: center;
  gap: 1rem;
  min-height: 7rem;
  padding: 0.7rem 1rem;
  border-top: 1px solid var(--border);
}
.picking-bar { flex-wrap: wrap; gap: 0.5rem; background: color-mix(in srgb, var(--glow) 22%, transparent); }
.picking-bar p { flex: 1 1 14rem; margin: 0; }
.picking-bar b { display: block; font-size: 1.15rem; }

.timeline .hopper { --ink: light-dark(#96642c, #d9a566); }
.timeline .water { --ink: light-dark(#1d8ae0, #62b6f7); }
.play-buttons { display: grid; gap: 0.25rem; }

/* The slider is unseen, and lies over the chart so that the chart itself can be dragged along. */
.track { position: relative; flex: 1; margin-bottom: 1.1rem; }
.track input { position: absolute; inset: 0 -8px; width: calc(100% + 16px); max-width: none; height: 100%; opacity: 0; cursor: ew-resize; }
.track:has(:focus-visible) { outline: 2px solid var(--ring); outline-offset: 2px; }
.track svg { display: block; width: 100%; height: 4.4rem; }
.track svg * { vector-effect: non-scaling-stroke; }
.track .backdrop { fill: var(--muted); }
.track .band { fill: var(--ink); shape-rendering: crispEdges; }
.track .band.lifted { fill: #9aa5a2; }
.track polyline { fill: none; stroke: var(--ink); stroke-width: 2; }
.track .now { stroke: var(--foreground); stroke-width: 2; }
.track time {
  position: absolute;
  translate: -50% 0.1rem;
  color: var(--muted-foreground);
  font-size: 0.7rem;
  white-space: nowrap;
}

.gauges { display: grid; width: 7rem; font-size: 0.8rem; font-variant-numeric: tabular-nums; white-space: nowrap; }
.gauges b { font-size: 1.2rem; }
.gauges span { display: flex; align-items: center; gap: 0.4rem; }

@media screen and (max-width: 860px) {
  .timeline { flex-wrap: wrap; gap: 0.3rem 1rem; padding-inline-end: 1.6rem; }
  .gauges { display: flex; justify-content: space-between; width: 100%; }
}
