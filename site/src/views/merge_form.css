.merged-record dl { display: block; margin: 0; overflow-wrap: anywhere }
.merged-record dt { margin-top: 0.6rem; color: var(--muted-foreground); font-size: 0.85rem }
.merged-record dd { margin: 0 }
