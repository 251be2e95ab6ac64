.clock { --gap: 0.4rem; margin-inline-start: auto; }

/* These keep their width, so that Pause stays under the pointer while the clock runs. */
.run { min-width: 7.5rem; }
time { min-width: 7.4rem; text-align: end; margin-inline-end: 0.4rem; font-weight: 600; font-variant-numeric: tabular-nums; }

@media (width < 32rem) {
  .clock { --gap: 0.2rem; width: 100%; }
  .clock :global(button) { min-width: 0; padding-inline: 0.4rem; }
  time { min-width: 0; margin-inline-end: auto; font-size: 0.8rem; }
}
