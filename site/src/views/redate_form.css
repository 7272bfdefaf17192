.redating { overflow-wrap: anywhere }
.redating > * { margin: 0 }
.redating ul { margin-top: 0.35rem }
