.path {
  --line: 1.5px solid var(--input);
  display: grid;
  justify-items: center;
  gap: 0;
  margin: 0;
  padding: 0.85rem 0.5rem;
  border-radius: var(--radius);
  background: var(--muted);
  font-size: 0.82rem;
  line-height: 1.3;
  text-align: center;
}

.node {
  display: grid;
  gap: 0.1rem;
  padding: 0.35rem 0.7rem;
  border: 1px solid var(--side, var(--input));
  border-radius: var(--radius);
  background: var(--side-soft, var(--card));
  overflow-wrap: anywhere;
}
.node-name { font-weight: 600 }
.role { color: var(--side); font-size: 0.75rem }

.legs { display: grid; grid-auto-columns: minmax(0, 1fr); grid-auto-flow: column; width: min(100%, 36rem) }
.leg { position: relative; margin: 0; padding: 0 0.3rem; list-style: none }
.leg li { display: grid; justify-items: center; margin: 0 }

/* Two legs hang from a bar, which hangs from the head. */
.fork { position: relative; padding-top: 0.6rem }
.fork::before, .fork .leg::before, .edge::before { content: ""; position: absolute; top: 0 }
.fork::before { left: 50%; height: 0.6rem; border-left: var(--line) }
.fork .leg::before { width: 50%; border-top: var(--line) }
.fork .leg:first-child::before { inset-inline-end: 0 }
.fork .leg:last-child::before { inset-inline-start: 0 }

.edge { position: relative; display: grid; justify-items: center; padding-block: 0.5rem; font-size: 0.75rem }
.edge::before { bottom: 0; left: 50%; border-left: var(--line) }
.edge > * { position: relative; padding: 0.05rem 0.3rem; background: var(--muted) }
.edge small { color: var(--muted-foreground); font-size: 0.72rem }
.edge.minority, .guess { color: var(--warning) }
.edge.minority::before { border-left: 1.5px dashed var(--warning) }
.edge.guess::before { border-left: 2px dotted var(--warning) }
