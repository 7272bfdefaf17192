.outline { display: flex; flex-direction: column; height: 100%; background: var(--card) }
.outline :global([role="tree"]) { flex: 1; min-height: 0; padding: 0 0.5rem 1rem; font-size: inherit }
.outline :global([role="treeitem"] :has(> .company-row)) { flex: 1; min-width: 0 }

.hint { margin: 0 0 0.25rem; padding: 0.3rem 1rem; color: var(--muted-foreground); font-size: 0.85rem }
.hint.trial { background: var(--primary); color: var(--primary-foreground) }

.finder { flex: 1 1 5rem; max-width: 11rem }
.finder :global(input) { width: 100% }

@media (max-width: 899px) {
  .outline :global([role="tree"]) { max-height: 48vh; border-bottom: 1px solid var(--border) }
}
