.lot {
  position: relative;
  display: grid;
  gap: 0.5rem;
  width: 100%;
  min-width: 0;
  padding: 0.7rem;
  border-radius: 0.75rem;
  background: var(--card);
  box-shadow: 0 0 0 1px #0000000d, 0 2px 5px #3a2d1017;
}

/* Some of these are drawn by other files. */
.dimmed > :global(*) { opacity: 0.3; }
.urgent { box-shadow: 0 0 0 2px var(--heat), 0 3px 12px #b3321c40; }

.flag {
  position: absolute;
  inset: -0.6rem auto auto 3.9rem;
  padding: 0 0.5rem;
  border-radius: 1rem;
  background: var(--heat);
  color: var(--card);
  font-size: 0.72rem;
  font-weight: 700;
}

header { display: flex; gap: 0.4rem; align-items: start; }
.names { flex: 1; min-width: 0; overflow-wrap: anywhere; }
h3 { font: 700 1.08rem/1.2 var(--font-heading); }
.amount { font-size: 0.82rem; }
.codes, .weakest, .life { color: var(--muted-foreground); font-size: 0.75rem; }
.life { text-align: end; line-height: 1.1; }
.days { display: block; color: var(--foreground); font: 700 1.7rem/1 var(--font-heading); }

.gauge { height: 5px; border-radius: 3px; background: var(--border); overflow: hidden; }
.gauge > div { height: 100%; background: var(--leaf); transition: width 0.3s; }

.reserved {
  padding: 0.15rem 0.5rem;
  border-radius: 0.4rem;
  background: color-mix(in srgb, var(--frost) 14%, var(--card));
  font-size: 0.8rem;
  font-weight: 600;
  overflow-wrap: anywhere;
}

.details { justify-self: start; min-height: 0; margin-inline-end: 1.2rem; padding: 0; text-align: start; }
