@import "stet/look";

@palette { color: #1f3a5f; gray: warm }

:root {
  --font-heading: "Iowan Old Style", Palatino, Georgia, "Liberation Serif", serif;
  --radius: 6px;
  --masthead: #16273f;
}

/* Each verdict and each side has one color, wherever it's shown. */
.conflict { --tone: var(--destructive); --tone-soft: var(--destructive-soft) }
.review { --tone: var(--warning); --tone-soft: var(--warning-soft) }
.clear { --tone: var(--success); --tone-soft: var(--success-soft) }
.client { --side: light-dark(#14568f, #9ccbf5); --side-soft: light-dark(#e2effb, #17324b) }
.opponent { --side: light-dark(#71308c, #dcb2f0); --side-soft: light-dark(#f3e7f9, #3a2347) }
.badge:is(.client, .opponent) { background: var(--side-soft); color: var(--side) }

h1, h2 { font-family: var(--font-heading) }

.desk { display: flex; flex-direction: column; height: 100dvh; background: var(--sidebar) }
.desk > main { flex: 1; min-height: 0 }

.pane-header { display: flex; flex-wrap: wrap; align-items: center; gap: 0.5rem; padding: 0.6rem 1rem 0.25rem }
.pane-header h2 { flex: 1; margin: 0; font-size: 1.25rem }

.work { display: flex; flex-direction: column; height: 100% }
.work > [role="tablist"] { flex: none; flex-wrap: wrap; row-gap: 0; padding: 0.5rem 1.25rem 0 }
.sheet-body { display: grid; grid-template-columns: minmax(0, 1fr); align-content: start; gap: 0.85rem; padding: 1rem 1.25rem 2rem; overflow: auto }
.sheet-body > :is(p, h2, h3) { margin: 0 }
.sheet-body .card { display: grid; grid-template-columns: minmax(0, 1fr); gap: 0.55rem; max-width: none; padding: 0.9rem 1rem; border: 1px solid var(--border); border-radius: var(--radius) }
.sheet-body .card > * { margin: 0 }
.sheet-body .card > footer { padding: 0; border: 0 }
.sheet-body h3 { font-family: var(--font-sans); font-size: 0.95rem }
.sheet-body h2 { font-size: 1.25rem; overflow-wrap: anywhere }
.sheet-body td.wrap, .sheet-body td.wrap > * { min-width: 0 }

/* Two fields side by side, where there's room. */
.pair { display: grid; grid-template-columns: repeat(auto-fit, minmax(var(--field-width, 11rem), 1fr)); align-items: start; gap: 0.75rem }
.pair :is(input, select) { width: 100%; min-width: 0 }

dialog form > p { margin: 0 }
dialog:has(.merging, .redating) { width: 42rem }
.labeled { display: grid; gap: 0.35rem }

/* A field with a button that takes it away. */
.removable { --field-width: 9rem; display: flex; align-items: end; gap: 0.25rem }
.removable > :first-child { flex: 1; min-width: 0 }

@media (max-width: 899px), print {
  .desk { height: auto; min-height: 100dvh }
}

@media (max-width: 520px) {
  .work > [role="tablist"] { column-gap: 0.25rem; padding-inline: 0.5rem }
  /* A label of two words takes two lines, so that the tabs stay in one row. */
  .work [role="tab"] { flex: 1 0 min-content; justify-content: center; font-size: 0.78rem; line-height: 1.15; white-space: normal }
  .sheet-body { padding-inline: 0.75rem }
}

/* A printout is the open tab by itself, for a lawyer to read. */
@media print {
  .desk :has(.work), .work { display: block !important; width: auto !important; height: auto !important; overflow: visible !important }
  main :has(.work) > :not(.work, :has(.work)), .outline, .timeline, .work > [role="tablist"], .toasts, button:not(.link, th *) { display: none !important }
  .desk { display: block; background: none }
  .sheet-body { overflow: visible }
}
