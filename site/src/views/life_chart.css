svg { width: 100%; height: auto; }
rect { fill: var(--tone); opacity: 0.22; }
line { stroke: var(--border); }
.now { stroke: var(--muted-foreground); }
text { fill: var(--muted-foreground); font-size: 11px; }
polyline { fill: none; stroke: currentColor; stroke-width: 2; stroke-linejoin: round; }
.ahead { stroke-dasharray: 5 4; }
.stays { color: var(--heat); }
.cooled { color: var(--frost); }
circle, .ends, .city { fill: currentColor; }
.ends { font-weight: 700; }
figcaption { display: flex; flex-wrap: wrap; gap: 0 1rem; color: var(--muted-foreground); font-size: 0.78rem; }

/* The two figures are nudged apart, since their lines may end in the same place. */
.stays .ends { translate: 0 5px; }
.cooled .ends { translate: 0 -5px; }

@media (width < 32rem) {
  text { font-size: 13px; }
}
