.prospect {
  display: grid;
  grid-template: "city track track ship" "city arrival deadline ship" / 7rem 1fr auto auto;
  gap: 0.15rem 0;
  align-items: center;
  padding-block: 0.4rem;
}

.customer small { color: var(--muted-foreground); font-size: 0.72rem; }
.customer { grid-area: city; display: grid; padding-inline-end: 0.4rem; overflow-wrap: anywhere; }
button { grid-area: ship; margin-inline-start: 0.7rem; }
.arrival { grid-area: arrival; color: var(--muted-foreground); }
.deadline { grid-area: deadline; padding-inline-start: 0.4rem; color: var(--leaf-text); font-weight: 600; }
.track { grid-area: track; position: relative; height: 7px; border-radius: 4px; background: var(--border); }
.arrives { height: 100%; border-radius: inherit; background: var(--leaf); }
.minimum { position: absolute; top: -3px; width: 2px; height: 13px; background: var(--foreground); }
.closed .arrives { background: #d89a8c; }
.closed .deadline { color: var(--heat); }

@media (width < 32rem) {
  .prospect { grid-template: "city track ship" "city arrival ship" "city deadline ship" / 5.5rem 1fr auto; }
  .deadline { padding: 0; }
}
