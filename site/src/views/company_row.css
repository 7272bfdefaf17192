.company-row { display: flex; flex: 1; align-items: center; gap: 0.5rem; min-width: 0; min-height: 1.9rem }
.company-row > * { flex: none; white-space: nowrap }
.name, .note { overflow: hidden; text-overflow: ellipsis }
.company-row > .name { flex: 0 1 auto }
.company-row > .note { flex: 1 1 0; color: var(--muted-foreground); font-size: 0.75rem }
.top .name { font-weight: 600 }

.share {
  min-width: 2.7rem;
  padding-inline: 0.25rem;
  border: 1px solid var(--border);
  border-radius: 0.25rem;
  color: var(--muted-foreground);
  font-size: 0.72rem;
  font-variant-numeric: tabular-nums;
  line-height: 1.5;
  text-align: center;
}
.share.combined { border-color: var(--foreground); color: var(--foreground); font-weight: 600 }

.flag { display: flex; width: 1rem; color: var(--tone) }

@media (max-width: 520px) {
  .note { visibility: hidden }
  .company-row { gap: 0.3rem }
}
