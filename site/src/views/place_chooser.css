form { display: flex; flex-flow: row wrap; gap: 0.4rem 0.7rem; align-items: center; }
label { display: flex; gap: 0.5rem; align-items: center; min-width: 0; white-space: nowrap; }
input { min-width: 0; }
small { color: var(--muted-foreground); }
