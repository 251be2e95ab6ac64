.cities { display: flex; flex-wrap: wrap; gap: 3px; font-size: 0.72rem; }
.cities > * { position: relative; padding: 0.05rem 0.4rem; border-radius: 1rem; }
.open { background: var(--leaf-wash); color: var(--leaf-text); font-weight: 600; }
s { color: var(--muted-foreground); }
