.outline { display: flex; flex-direction: column; height: 100%; background: var(--card) }
.outline :global([role="tree"]) { flex: 1; min-height: 0; padding: 0 0.5rem 1rem; font-size: inherit }
.outline :global([role="treeitem"] :has(> .company-row)) { flex: 1; min-width: 0 }

.company-row { display: flex; flex: 1; align-items: center; gap: 0.5rem; min-width: 0; min-height: 1.9rem }
.company-row > * { flex: none; white-space: nowrap }
.name, .note { overflow: hidden; text-overflow: ellipsis }
.company-row > .name { flex: 0 1 auto }
.company-row > .note { flex: 1 1 0; color: var(--muted-foreground); font-size: 0.75rem }
.top .name { font-weight: 600 }

.share {
  min-width: 2.7rem;
  padding-inline: 0.25rem;
  border: 1px solid var(--border);
  border-radius: 0.25rem;
  color: var(--muted-foreground);
  font-size: 0.72rem;
  font-variant-numeric: tabular-nums;
  line-height: 1.5;
  text-align: center;
}
.share.combined { border-color: var(--foreground); color: var(--foreground); font-weight: 600 }

.flag { display: flex; width: 1rem; color: var(--tone) }

.hint { margin: 0 0 0.25rem; padding: 0.3rem 1rem; color: var(--muted-foreground); font-size: 0.85rem }
.hint.trial { background: var(--primary); color: var(--primary-foreground) }

.finder { flex: 1 1 5rem; max-width: 11rem }
.finder :global(input) { width: 100% }

@media (max-width: 899px) {
  .outline :global([role="tree"]) { max-height: 48vh; border-bottom: 1px solid var(--border) }
}

@media (max-width: 520px) {
  .note { visibility: hidden }
  .company-row { gap: 0.3rem }
}
