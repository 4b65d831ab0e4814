/* Lengths inside a map are in feet. `--ink` is the color of a curb, and of whatever stands for it. */
:root {
  --land: light-dark(#eef0e6, #171d1c);
  --road: light-dark(#ffffff, #333d3c);
  --verge: light-dark(#d3d7ca, #252d2c);
  --map-text: light-dark(#55605b, #a9b5b1);
  --asphalt: light-dark(#26302f, #e4ebe9);
  --sign-red: light-dark(#cf222e, #ff6b6b);
  --glow: light-dark(#ffd84d, #8a7414);
}

.canvas { position: relative; flex: 1; min-height: 0; background: var(--land); outline-offset: -2px; }
.canvas > .map { position: absolute; width: 100%; height: 100%; touch-action: none; user-select: none; }

.map { stroke-linecap: round; stroke-linejoin: round; }
.map text { text-anchor: middle; dominant-baseline: central; }

.verges { stroke: var(--verge); stroke-width: 88; }
.roads { stroke: var(--road); stroke-width: 70; }
.curb { stroke: var(--ink); stroke-width: 24; }
.tree { fill: light-dark(#bcd9a5, #2c4a2c); }
.street-name { fill: var(--map-text); font-size: 74px; font-weight: 500; }

.one-way rect, .yard path { fill: var(--asphalt); }
.one-way path, .yard text { fill: var(--land); }
.yard text { font-size: 58px; font-weight: 700; }

.no-turn { fill: #fff; stroke: #cf222e; stroke-width: 9; }
.no-turn .arrow { fill: none; stroke: #111; }

/* A closed block's mark has no color to lose in print. */
.barricade { fill: #fff; stroke: #111; stroke-width: 7; stroke-linecap: butt; }
.barricade .stripes { stroke-width: 50; stroke-dasharray: 36; }
.barricade path { stroke: var(--asphalt); stroke-width: 18; }
.map-key svg { flex: none; width: 2.1rem; height: 0.9rem; }

.load-0, .sweeper-0 { --ink: light-dark(#0b8f7c, #2cc7b0); }
.load-1, .sweeper-1 { --ink: light-dark(#7c4fd6, #ab8bf5); }
.load-2, .sweeper-2 { --ink: light-dark(#c96a00, #f5a13d); }
.load-3, .sweeper-3 { --ink: light-dark(#2468d8, #6aa3ff); }
.brushes-up { --ink: light-dark(#4d5856, #c2ccc9); }
.missed { --ink: var(--sign-red); }
.one-color * { --ink: inherit; }

.arrowhead { fill: var(--ink); }
line.brushes-up { stroke: var(--ink); stroke-width: 10; stroke-dasharray: 22 30; }
line.missed { stroke-width: 30; stroke-dasharray: 14 50; }

.map-key { display: flex; flex-wrap: wrap; gap: 0.2rem 1rem; margin: 0; padding: 0; list-style: none; font-size: 0.8rem; }
.map-key li { display: flex; align-items: center; gap: 0.4rem; margin: 0; overflow-wrap: anywhere; }
.canvas > .map-key {
  position: absolute;
  inset: auto auto 0.6rem 0.6rem;
  max-width: calc(100% - 9rem);
  padding: 0.3rem 0.6rem;
  border-radius: var(--radius);
  background: var(--background);
  pointer-events: none;
}
.swatch.dashed { height: 0; border-top: 3px dotted var(--ink); border-radius: 0; background: none; }

.glow { fill: var(--glow); stroke: var(--glow); stroke-width: 170; }
.run-number circle { fill: var(--ink); stroke: var(--land); stroke-width: 8; }
.run-number text { fill: var(--background); font-size: 60px; font-weight: 700; }
.ahead { opacity: 0.16; }

.truck { fill: #26302f; stroke: #26302f; stroke-width: 8; }
.truck rect { fill: #ffc21a; }
.truck .brush { fill: none; stroke: var(--asphalt); stroke-width: 34; stroke-dasharray: 6 6.5; stroke-linecap: butt; }

.pinned { stroke: var(--glow); stroke-width: 78; }
.picked { --ink: var(--asphalt); }
.picked .curb { stroke-width: 36; }

.caption {
  position: absolute;
  top: 0.3rem;
  left: 1rem;
  max-width: 15rem;
  margin: 0;
  padding: 0.4rem 0.7rem;
  border-radius: var(--radius);
  background: var(--asphalt);
  color: var(--land);
  font-size: 0.8rem;
  pointer-events: none;
}
.caption b { display: block; }

.advised, .advice { --ink: light-dark(#c2410c, #fb923c); }
.advised .curb { stroke-width: 36; }
.advised .run-number text { font-size: 96px; }
