svg { width: 100%; height: auto; }
rect { fill: var(--tone); opacity: 0.22; }
line { stroke: var(--border); }
.now { stroke: var(--muted-foreground); }
text { fill: var(--muted-foreground); font-size: 11px; }
polyline { fill: none; stroke: currentColor; stroke-width: 2; stroke-linejoin: round; }
.ahead { stroke-dasharray: 5 4; }
.stays { color: var(--heat); }
.cooled { color: var(--frost); }
circle, .ends { fill: currentColor; }
.ends { font-weight: 700; }
figcaption { display: flex; flex-wrap: wrap; gap: 0 1rem; color: var(--muted-foreground); font-size: 0.78rem; }

.tag .leader { stroke: var(--muted-foreground); stroke-width: 0.8; }
.tag circle { fill: var(--foreground); }
.tag text { fill: var(--background); font-size: 14px; font-weight: 700; text-anchor: middle; dominant-baseline: central; }
.key { flex-basis: 100%; display: flex; flex-wrap: wrap; gap: 0.2rem 0.9rem; }
.key li { display: flex; gap: 0.3rem; align-items: start; margin: 0.2rem 0 0; overflow-wrap: anywhere; }
.key b { flex: none; min-width: 1.5em; border-radius: 1em; background: var(--foreground); color: var(--background); text-align: center; }
.city { color: var(--foreground); }

/* The two figures are nudged apart, since their lines may end in the same place. */
.stays .ends { translate: 0 5px; }
.cooled .ends { translate: 0 -5px; }

@media (width < 32rem) {
  text { font-size: 13px; }
  .tag text { font-size: 16px; }
}
