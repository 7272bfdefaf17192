.finding {
  display: grid;
  gap: 0.6rem;
  padding: 0.9rem 1rem;
  border: 1px solid var(--border);
  border-radius: var(--radius);
  background: var(--card);
  overflow-wrap: anywhere;
  break-inside: avoid;
}
.finding header { display: flex; flex-wrap: wrap; align-items: baseline; gap: 0.25rem 0.6rem }
.finding h3 { flex: 1 1 14rem; margin: 0 }
.level { color: var(--tone); font-size: 0.72rem; font-weight: 700; letter-spacing: 0.06em; text-transform: uppercase }
.reason { margin: 0; color: var(--muted-foreground) }
.settle { height: auto; text-align: start; white-space: normal }

.verdict { display: flex; gap: 0.75rem; padding: 0.8rem 1rem; border-radius: var(--radius); background: var(--tone-soft) }
.verdict > :global(svg) { flex: none; width: 1.5rem; height: 1.5rem; color: var(--tone) }
.verdict strong { color: var(--tone); font-family: var(--font-heading); font-size: 1.2rem; line-height: 1.25 }
.verdict p { margin: 0.1rem 0 0 }
.raised { margin: 0 }
