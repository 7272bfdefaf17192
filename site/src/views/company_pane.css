.company-header { display: grid; gap: 0.2rem }
.company-header > * { margin: 0 }
.company-header .row { --gap: 0.4rem; margin-top: 0.4rem }

.figures { display: grid; gap: 0.4rem; padding: 0; list-style: none }
.figures li { display: flex; align-items: baseline; gap: 0.75rem; margin: 0 }
.figures li > :first-child { display: flex; flex: 1; flex-wrap: wrap; align-items: baseline; column-gap: 0.5rem }
.figures b { font-variant-numeric: tabular-nums }

.bar { display: flex; height: 0.9rem; overflow: hidden; border-radius: 0.25rem }
.bar span + span { box-shadow: inset 2px 0 var(--card) }
.swatch { width: 0.7rem; height: 0.7rem; border-radius: 2px }
.fill-1 { background: var(--chart-1) }
.fill-2 { background: var(--chart-2) }
.fill-3 { background: var(--chart-3) }
.fill-4 { background: var(--chart-4) }
.fill-independent { background: color-mix(in srgb, var(--input) 45%, var(--card)) }
.fill-untraced { background: repeating-linear-gradient(135deg, var(--warning-mark) 0 2px, var(--warning-soft) 2px 5px) }

h2 { scroll-margin-top: 1rem }
