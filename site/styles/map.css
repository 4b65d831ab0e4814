/* Lengths inside a map are in feet. `--ink` is the color of a curb, and of whatever stands for it. */
:root {
  --land: light-dark(#eef0e6, #171d1c);
  --road: light-dark(#ffffff, #333d3c);
  --verge: light-dark(#d3d7ca, #252d2c);
  --map-text: light-dark(#55605b, #a9b5b1);
  --asphalt: light-dark(#26302f, #e4ebe9);
  --sign-red: light-dark(#cf222e, #ff6b6b);
  --glow: light-dark(#ffd84d, #8a7414);
}

.canvas { position: relative; flex: 1; min-height: 0; background: var(--land); outline-offset: -2px; }
.canvas > .map { position: absolute; width: 100%; height: 100%; touch-action: none; user-select: none; }

.map { stroke-linecap: round; stroke-linejoin: round; }
.map text { text-anchor: middle; dominant-baseline: central; }

.verges { stroke: var(--verge); stroke-width: 88; }
.roads { stroke: var(--road); stroke-width: 70; }
.curb { stroke: var(--ink); stroke-width: 24; }
.tree { fill: light-dark(#bcd9a5, #2c4a2c); }
.street-name { fill: var(--map-text); font-size: 74px; font-weight: 500; }

.one-way rect, .yard path { fill: var(--asphalt); }
.one-way path, .yard text { fill: var(--land); }
.yard text { font-size: 58px; font-weight: 700; }

.no-turn { fill: #fff; stroke: #cf222e; stroke-width: 9; }
.no-turn .arrow { fill: none; stroke: #111; }
