.order-line { display: flex; gap: 0.7rem; align-items: center; }
p { flex: 1; display: grid; overflow-wrap: anywhere; }
small { color: var(--muted-foreground); }
