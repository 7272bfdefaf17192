.decision { display: flex; align-items: center; gap: 0.6rem }
.decision p { display: grid; flex: 1; margin: 0; white-space: pre-line }
.decision > :not(p) { flex: none }
