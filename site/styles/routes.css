.picker { display: flex; gap: 0.4rem; padding: 0.75rem 1rem 0.4rem; background: var(--land); }
.picker button {
  display: flex;
  flex: 1;
  flex-wrap: wrap;
  align-items: baseline;
  justify-content: center;
  gap: 0 0.5rem;
  min-width: 0;
  padding: 0.5rem 0.1rem;
  border-radius: var(--radius);
  background: var(--road);
  box-shadow: 0 1px 2px #0002;
  white-space: nowrap;
}
.picker svg { align-self: center; }
.picker small:not(.danger) { color: var(--muted-foreground); }
.picker [aria-pressed="true"] { background: var(--primary); color: var(--primary-foreground); }
.picker [aria-pressed="true"] small { color: inherit; }
.picker.sweepers { padding-top: 0; }
.picker.sweepers button { flex-wrap: nowrap; align-items: center; padding: 0.3rem 0.4rem; font-size: 0.85rem; }
.picker.sweepers b { overflow: hidden; font-weight: 500; text-overflow: ellipsis; }
.picker .swatch { flex: none; width: 0.7rem; height: 0.7rem; outline: 1.5px solid var(--road); }

.sweeper-list { margin: 0; padding: 0; list-style: none; }
.sweeper-list > li { margin: 0; padding: 0.45rem 0; border-top: 1px solid var(--border); }
.sweeper-list button { display: flex; align-items: center; gap: 0.5rem; width: 100%; text-align: start; }
.sweeper-list button:hover b { text-decoration: underline; }
.sweeper-list .swatch { flex: none; }
.sweeper-list b, .panel-title h2 { overflow-wrap: anywhere; }
.sweeper-list small { margin-inline-start: auto; color: var(--muted-foreground); white-space: nowrap; }
.sweeper-list .figures dd { font-size: 0.9rem; }

.figures { display: flex; justify-content: space-between; gap: 0.5rem; margin: 0; }
.figures dt { color: var(--muted-foreground); font-size: 0.78rem; font-weight: 400; }
.figures dd { margin: 0; font-size: 1.2rem; font-weight: 650; white-space: nowrap; }

.misses {
  padding: 0.6rem 0.8rem;
  border-radius: var(--radius);
  background: color-mix(in srgb, var(--sign-red) 9%, transparent);
  font-size: 0.82rem;
}
.misses h3 { margin: 0; color: var(--sign-red); font-size: 0.95rem; }
.misses ul { margin: 0.3rem 0 0; padding: 0; list-style: none; }
.misses b { display: block; font-weight: 600; }
.panel .misses ul { max-height: 8rem; overflow: auto; }

.turns { margin: 0 -0.5rem; padding: 0; list-style: none; }
.turns > li { display: flex; align-items: center; margin: 0; border-radius: var(--radius); }
.turns > :is(.in_yard, .waiting) { background: var(--muted); }
.turns > li:hover { background: color-mix(in srgb, var(--glow) 20%, transparent); }
.turns > li:has([aria-current="true"]) { background: color-mix(in srgb, var(--glow) 40%, transparent); }
.turn {
  display: grid;
  flex: 1;
  grid-template-columns: auto auto 1fr auto;
  align-items: center;
  gap: 0 0.5rem;
  padding: 0.4rem 0.5rem;
  text-align: start;
}
.turn > :is(.ordinal, svg) { grid-row: span 2; }
.turn b { font-weight: 600; }
.turn :is(time, small) { color: var(--muted-foreground); font-size: 0.78rem; }
.turn small { grid-column: span 2; }
.driving .turn b { font-weight: 400; }

.ordinal {
  display: grid;
  place-items: center;
  width: 1.5rem;
  height: 1.5rem;
  border-radius: 50%;
  color: var(--muted-foreground);
  font-size: 0.74rem;
}
.sweeping .ordinal { background: var(--ink); color: var(--background); font-weight: 700; }

.turns > li:not(.sweeping) { padding-inline-end: 1.9rem; }
.turns .icon { width: 1.9rem; color: var(--muted-foreground); }
.turns .is-pinned svg { fill: var(--glow); color: var(--foreground); }
.turns [aria-pressed="true"] svg { fill: currentColor; color: var(--foreground); }

.panel > [role="tabpanel"] { flex: 1 1 auto; min-height: 12rem; margin: -1rem; padding: 0.75rem 1rem; overflow: auto; }

.pin-card { padding: 0.75rem; --gap: 0.6rem; }
.pin-card input { flex: 1; min-width: 0; }
.curb-name { font-size: 0.82rem; }

.advice { display: grid; grid-template-columns: auto 1fr; gap: 0.6rem; padding: 0.8rem; }
.advice .ordinal { background: var(--ink); color: var(--background); font-weight: 700; }
.advice .row { grid-column: span 2; --gap: 0.4rem; }

@media screen and (max-width: 860px) {
  .picker { gap: 0.2rem; padding-inline: 0.4rem; }
  .picker.sweepers { flex-wrap: wrap; }
  .picker.sweepers button { flex-basis: 30%; }
  .picker small { width: 100%; font-size: 0.66rem; text-align: center; }
}
