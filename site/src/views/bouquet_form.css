.ingredients { max-height: 36dvh; overflow-y: auto; border-block: 1px solid var(--border); }
.ingredient { --bloom-width: 2.1rem; display: flex; gap: 0.6rem; align-items: center; padding: 0.25rem; }
.ingredient p { flex: 1; display: grid; }
.ingredient small { color: var(--muted-foreground); }
.ingredient input { width: 4.5rem; }
.preview { display: grid; gap: 0.4rem; align-content: center; min-height: 5rem; }
