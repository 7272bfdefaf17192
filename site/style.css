@import "stet/look";

@palette { color: #1f3a5f; gray: warm }

:root {
  --font-heading: "Iowan Old Style", Palatino, Georgia, "Liberation Serif", serif;
  --radius: 6px;
  --masthead: #16273f;
}

/* Each verdict and each side has one color, wherever it's shown. */
.conflict { --tone: var(--destructive); --tone-soft: var(--destructive-soft) }
.review { --tone: var(--warning); --tone-soft: var(--warning-soft) }
.clear { --tone: var(--success); --tone-soft: var(--success-soft) }
.client { --side: light-dark(#14568f, #9ccbf5); --side-soft: light-dark(#e2effb, #17324b) }
.opponent { --side: light-dark(#71308c, #dcb2f0); --side-soft: light-dark(#f3e7f9, #3a2347) }
.badge:is(.client, .opponent) { background: var(--side-soft); color: var(--side) }

h1, h2 { font-family: var(--font-heading) }

.desk { display: flex; flex-direction: column; height: 100dvh; background: var(--sidebar) }
.desk > main { flex: 1; min-height: 0 }

.pane-header { display: flex; flex-wrap: wrap; align-items: center; gap: 0.5rem; padding: 0.75rem 1rem }
.pane-header h2 { margin-inline-end: auto; font-size: 1.25rem }

.work { display: flex; flex-direction: column; height: 100% }
.work > [role="tablist"] { flex: none; padding: 0.5rem 1.25rem 0 }
.sheet-body { display: grid; grid-template-columns: minmax(0, 1fr); align-content: start; gap: 0.85rem; padding: 1rem 1.25rem 2rem; overflow: auto }
.sheet-body > :is(p, h2, h3) { margin: 0 }

@media (max-width: 899px), print {
  .desk { height: auto; min-height: 100dvh }
}
