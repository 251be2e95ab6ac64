form, label { display: flex; flex-flow: row wrap; gap: 0.4rem 0.6rem; align-items: center; }
input { width: auto; }
small { margin: 0; color: var(--muted-foreground); }

/* A touch screen has larger text, with which the five places wouldn't fit a narrow phone. */
@media (width < 22rem) {
  button { font-size: 0.85rem; }
}
