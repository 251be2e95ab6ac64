.destinations { display: flex; gap: 0.5rem; overflow-x: auto; }

.destination {
  flex: 1 0 11.5rem;
  display: grid;
  grid-template: 1fr auto auto auto / 100%;
  gap: 0.1rem;
  padding: 0.4rem 0.7rem;
  border: 1px solid var(--border);
  border-radius: 0.7rem;
  outline-offset: -2px;
  text-align: start;
}

.destination:hover { background: var(--card); }
.destination[aria-pressed="true"] { border-color: var(--leaf); background: var(--leaf-wash); }
b { font: 700 1.05rem/1.2 var(--font-heading); }
small { color: var(--muted-foreground); font-size: 0.75rem; }
.reach { color: var(--foreground); }
.share { display: flex; height: 4px; border-radius: 2px; background: var(--border); overflow: hidden; }
.share > span { background: var(--leaf); transition: width 0.3s; }
