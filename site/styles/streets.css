.day-monday { --ink: #0e9f8a; }
.day-tuesday { --ink: #ee8a12; }
.day-wednesday { --ink: #3478e5; }
.day-thursday { --ink: #d94f9b; }
.day-friday { --ink: #8659d9; }
.day-saturday { --ink: #86a313; }
.day-sunday { --ink: #a3683c; }

.day-key { display: grid; gap: 0.5rem; margin: 0; padding: 0; list-style: none; --ink: var(--verge); }
.day-key li { display: flex; align-items: center; gap: 0.6rem; margin: 0; }
.day-key b { margin-inline-start: auto; font-variant-numeric: tabular-nums; }

.field-pair { display: grid; grid-template-columns: 1fr 1fr; gap: 0.75rem; align-items: start; }
.field-pair :is(input, select) { width: 100%; min-width: 0; }
.panel .segmented > button { flex: 1; }

.side-sign { display: grid; gap: 0.5rem; padding-top: 0.8rem; border-top: 1px solid var(--border); }
.side-sign h3::first-letter { text-transform: uppercase; }

.sign-fields { display: grid; grid-template-columns: 1fr auto; align-items: center; gap: 0.6rem; }
.hours-fields { display: flex; align-items: center; gap: 0.4rem; }
.hours-fields select { flex: 1; width: 0; min-width: 0; }
.day-toggles { display: flex; grid-column: span 2; gap: 0.2rem; }
.day-toggles button { flex: 1; min-width: 0; padding-inline: 0; }
.day-toggles [aria-pressed="true"] { background: color-mix(in srgb, var(--ink) 75%, black); color: #fff; }

.approach { display: grid; gap: 0.3rem; }

.map .grid { fill: url(#grid); }
.grid-square { fill: none; stroke: var(--verge); stroke-width: 4; }
.sketch { stroke: var(--asphalt); stroke-width: 44; opacity: 0.55; }
.handle { fill: var(--background); stroke: var(--asphalt); stroke-width: 14; }
.length { fill: var(--asphalt); font-size: 90px; font-weight: 700; }
