@import "stet/look";
@import "./styles/map.css";
@import "./styles/routes.css";
@import "./styles/sheets.css";
@import "./styles/streets.css";
@import "./styles/timeline.css";

@palette { color: #0b7a6b }

:root { --radius: 8px; --spacing: 3.5px; }

.app { display: flex; flex-direction: column; }
.screen { flex: 1; min-height: 0; padding: 0; margin: 0; }
.screen > [role="tabpanel"] { height: 100%; padding: 0; margin: 0; }
.screen.outdated { opacity: 0.5; transition: opacity 0.2s 0.4s; }

.top-bar {
  display: flex;
  flex-wrap: wrap;
  align-items: center;
  gap: 0 2rem;
  min-height: 3.25rem;
  padding: 0 1rem;
  border-bottom: 1px solid var(--border);
}
.top-bar h1 { display: flex; align-items: center; gap: 0.55rem; margin: 0; font-size: 1.05rem; }
.top-bar h1 svg {
  box-sizing: content-box;
  padding: 0.35rem;
  border-radius: var(--radius);
  background: var(--primary);
  color: var(--primary-foreground);
}
.top-bar [role="tablist"] { align-self: stretch; border: 0; box-shadow: none; }
.top-bar [role="tab"] { height: auto; }
.top-bar .actions { display: flex; align-items: center; gap: 0.25rem; margin-inline-start: auto; }

.unread-save { display: flex; flex-wrap: wrap; align-items: center; gap: 0.5rem; border-radius: 0; }
.unread-save p { margin: 0; margin-inline-end: 0.5rem; }

.stage { position: relative; display: flex; flex-direction: column; height: 100%; }
.panel { display: flex; flex-direction: column; gap: 1rem; height: 100%; padding: 1rem; overflow: auto; }
.panel > * { flex: none; }
.panel :is(h2, h3, p) { margin: 0; }
.panel h2 { font-size: 1.15rem; }
.panel h3 { font-size: 0.95rem; }
.panel-title { display: flex; align-items: center; justify-content: space-between; gap: 0.5rem; }

.ledger { max-width: 72rem; margin: 0 auto; padding: 1.25rem 1rem; }
.ledger h2 { margin-inline-end: auto; font-size: 1.4rem; }
.ledger .figures { gap: min(2.5rem, 5vw); }

.sweeper-cards {
  position: relative;
  display: grid;
  grid-template-columns: repeat(auto-fit, minmax(min(20rem, 100%), 1fr));
  gap: 1rem;
  max-height: calc(100dvh - 16rem);
  overflow: auto;
}
.sweeper-cards .field-pair { align-items: end; }
.sweeper-name { display: flex; align-items: end; gap: 0.5rem; }
.sweeper-name label { flex: 1; min-width: 0; }
dialog.fleet:has(.card + .card) { width: 54rem; }
dialog.fleet footer .add { margin-inline-end: auto; }

.swatch { display: inline-block; width: 1.4rem; height: 0.3rem; border-radius: 1rem; background: var(--ink); }

.sign-plate {
  display: inline-grid;
  min-width: 6.2rem;
  overflow: hidden;
  border: 2px solid #c5202b;
  border-radius: 6px;
  background: #fff;
  color: #c5202b;
  font-size: 0.8rem;
  font-weight: 700;
  line-height: 1.35;
  text-align: center;
  text-transform: uppercase;
}
.sign-plate > * { padding-inline: 0.35rem; }
.sign-plate small { margin-bottom: 0.1rem; background: #c5202b; color: #fff; font-size: 0.66rem; }

@media screen {
  .app { height: 100dvh; }
  .screen { overflow: auto; }
}

@media screen and (max-width: 860px) {
  .app, .stage, .panel { height: auto; }
  .top-bar { gap: 0 0.5rem; padding: 0.4rem 0.75rem 0; }
  .top-bar h1 { font-size: 0.95rem; }
  .top-bar [role="tablist"] { order: 1; width: 100%; height: 2.4rem; }
  .top-bar .actions { gap: 0; }
  .top-bar .actions > button { width: 2rem; padding: 0; }
  .top-bar [role="status"] { position: absolute; top: 2.9rem; right: 1rem; }
  .stage .canvas { flex: none; height: min(55dvh, 100vw); }
}
