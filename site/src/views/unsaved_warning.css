/* It stays in view however far she scrolls, so nothing may show through it. */
.unsaved {
  position: sticky;
  z-index: 3;
  top: 0;
  margin-bottom: 0.7rem;
  background: color-mix(in srgb, var(--heat) 14%, var(--card));
}
