.origin, small { color: var(--muted-foreground); }

.stay {
  display: flex;
  justify-content: space-between;
  gap: 0.5rem;
  margin-block: 2px;
  padding: 0.2rem 0 0.2rem 0.7rem;
  border-inline-start: 4px solid var(--tone);
}

.stay b { white-space: nowrap; font-variant-numeric: tabular-nums; }
.family { display: flex; flex-wrap: wrap; gap: 3px; }
.family li { display: grid; margin: 0; padding: 0.3rem 0.6rem; border-radius: 0.5rem; background: var(--muted); }
.family .own { background: var(--leaf-wash); box-shadow: inset 0 0 0 1px var(--leaf); }
