.clock { --gap: 0.4rem; margin-inline-start: auto; }
time { margin-inline-end: 0.4rem; font-weight: 600; font-variant-numeric: tabular-nums; }
