@import "stet/look";
@import "./drawings.css";

@palette { color: #0b7a75 }

:root {
  --sawtooth: light-dark(#93a3b8, #5f718a);
  --steady: light-dark(#0d9488, #2dd4bf);
  --floor: light-dark(#0b3b3a, #e6fffb);
  --warm-up: light-dark(#d97706, #fbbf24);
  --jump: light-dark(#7c3aed, #b79bff);
  --limit: light-dark(#d42a3c, #ff7a85);
  --highlight: light-dark(#db2777, #f472b6);
  --traffic: light-dark(#3b82f6, #60a5fa);
}

main.flow { max-width: 88rem }
@media (width >= 64rem) {
  .shell > header { padding-inline: max(2.5rem, (100% - 83rem) / 2) }
}

.workbench { display: grid; grid-template-columns: minmax(0, 1fr); gap: 1rem }
@media (width >= 64rem) {
  .workbench { grid-template-columns: minmax(0, 1fr) 22rem }
}

.workbench > .stack:first-child { --gap: 0.6rem; align-content: start }
.zoom { font-size: 0.82rem }
.zoom > div { flex: 1 1 12rem }
.zoom label { font-size: inherit }

h1 .badge { margin-inline-start: 0.6rem; vertical-align: middle }

.method { --column-width: 14rem }

.two-lines { display: grid; padding-block: 0.35rem; text-align: start }

.settings { --gap: 0.5rem 1.25rem }
.setting { display: flex; align-items: center; gap: 0.6rem; white-space: nowrap }
.setting .input { width: 7rem }

/* The dialog for pasting */

dialog.paste { width: 52rem }
.paste form { max-width: none }
.paste .columns { --column-width: 15rem; --gap: 1rem }
.paste .choices { --column-width: 11rem }
.text-box { display: grid; gap: 0.35rem; align-content: start }
.text-box textarea { height: 4.5rem; field-sizing: fixed; font: 0.8rem/1.5 ui-monospace, monospace; white-space: pre }
#pasted-readings { height: 9rem }
.zone-choice { --gap: 0.35rem 0.75rem }
#restart-zone { width: 16rem; max-width: 100% }
.columns-read { overflow-wrap: anywhere }
.understood { flex: 1 1 14rem; align-self: center }

.problems { padding: 0.5rem 0.75rem; border-radius: var(--radius); background: var(--warning-soft); font-size: 0.8rem }
.problems.blocking { background: var(--destructive-soft) }
