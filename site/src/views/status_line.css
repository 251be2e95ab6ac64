.loss, .standing { display: flex; gap: 0.3rem; align-items: center; color: var(--muted-foreground); font-size: 0.8rem; }
.soon { color: var(--heat); font-weight: 600; }
.on-course { color: var(--leaf-text); font-weight: 600; }
.needs-cooling { color: var(--frost); font-weight: 600; }
