.masthead { display: flex; align-items: center; gap: 0.25rem; min-height: 3rem; padding: 0.4rem 1rem; background: var(--masthead); color: var(--foreground) }
h1 { display: flex; flex: 1; align-items: center; gap: 0.6rem; margin: 0; font-size: clamp(1rem, 4vw, 1.25rem); font-weight: 500; letter-spacing: 0 }
h1 :global(svg) { flex: none; color: #e0bd72 }

@media print {
  .masthead { background: none; color: black }
}
