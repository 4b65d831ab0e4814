.route-sheet { background: #fff; color: #141a19; print-color-adjust: exact; }
.route-sheet > * + * { margin-top: 0.7rem; }
.route-sheet > header { display: flex; flex-wrap: wrap; align-items: end; gap: 0.5rem 1rem; }
.route-sheet hgroup { margin-inline-end: auto; }
.route-sheet h2 { font-size: 1.5rem; }
.route-sheet .whose { color: inherit; font-size: 1.15rem; font-weight: 650; overflow-wrap: anywhere; }
.route-sheet .blank { width: 8.5rem; border-bottom: 1px solid; font-size: 0.75rem; }
.route-sheet .figures { justify-content: start; gap: min(3rem, 5vw); }
.route-sheet .map { display: block; width: 100%; height: 3.8in; border: 1px solid var(--verge); border-radius: var(--radius); }

.sheet-turns { columns: 2 17rem; gap: 1.2rem; padding: 0; list-style: none; font-size: 0.85rem; line-height: 1.25; }
.sheet-turns > li { margin: 0; border-bottom: 1px solid var(--verge); break-inside: avoid; }
.sheet-turns > :is(.in_yard, .waiting) { background: var(--land); }
.sheet-turns .turn { padding: 0.25rem; }
.sheet-turns .turn :is(time, small) { color: inherit; }

@media screen {
  .sheets { min-height: 100%; padding: 1rem 0.5rem; background: var(--land); }
  .sheets > * { max-width: 8.5in; margin: 0 auto 1rem; }
  .print-bar select { max-width: 100%; }
  .route-sheet { padding: min(0.5in, 4vw); box-shadow: 0 2px 10px #0002; }
}

@media print {
  .app, .screen > [role="tabpanel"] { display: block; height: auto; }
  .app > :is(.top-bar, .unread-save), .print-bar { display: none; }
  .route-sheet + .route-sheet { break-before: page; }
}
