.timeline { display: flex; flex-wrap: wrap; align-items: center; gap: 0.25rem; padding: 0.4rem 1rem; border-bottom: 1px solid var(--border); background: var(--card) }

.day-field { display: grid; grid-template-columns: auto auto; align-items: baseline; justify-content: space-between; gap: 0.2rem; width: 9.5rem }
.day-field :is(label, button) { font-size: 0.78rem }
.day-field input { grid-column: 1 / -1; width: 9.5rem }

ol { display: flex; flex: 1; min-width: 0; margin: 0; padding: 0; list-style: none }
.stop { position: relative; flex: 1; min-width: 0; margin: 0 }
.stop button { display: grid; grid-template-rows: 1.1rem 1.3rem 1.8rem; justify-items: center; gap: 0.15rem; width: min(100%, 12rem); margin-inline: auto; padding: 0.25rem; border-radius: var(--radius); text-align: center }

/* The line runs back to the stop before, behind both dots. */
.stop + .stop::before { content: ""; position: absolute; top: calc(2.15rem - 1px); inset-inline-end: 50%; width: 100%; border-top: 2px solid var(--border); pointer-events: none }
.stop.future::before { border-top-style: dashed }

.when { font-size: 0.78rem; font-weight: 600; white-space: nowrap }
.dot { z-index: 1; display: grid; place-items: center; min-width: 1.3rem; height: 1.3rem; padding-inline: 0.15rem; border: 1px solid var(--tone); border-radius: 1rem; background: var(--tone-soft); color: var(--tone); font-size: 0.72rem; font-weight: 700; line-height: 1 }
.dot :global(svg) { width: 0.8rem; height: 0.8rem }
.conflict .dot { background: var(--tone); color: var(--card) }
.what { display: -webkit-box; overflow: hidden; -webkit-box-orient: vertical; -webkit-line-clamp: 2; color: var(--muted-foreground); font-size: 0.7rem; line-height: 0.9rem }
.stop [aria-pressed="true"] { background: var(--selected) }

@media (max-width: 899px) {
  .timeline { padding-inline: 0.25rem }
  .day-field { display: flex; gap: 0.75rem; width: 100%; padding-inline: 0.75rem }
  .day-field input { margin-inline-start: auto }
}
