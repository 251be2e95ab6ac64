.places {
  position: relative;
  display: grid;
  grid-template-columns: repeat(5, minmax(14.5rem, 1fr));
  gap: 0.7rem;
  overflow-x: auto;
}

.place {
  display: flex;
  flex-direction: column;
  min-height: 26rem;
  border-top: 4px solid var(--tone);
  border-radius: 0.4rem 0.4rem 1rem 1rem;
  background: color-mix(in srgb, var(--tone) 17%, var(--card));
  transition: background 0.4s, border-color 0.4s;
}

header { display: flex; flex-wrap: wrap; justify-content: space-between; align-items: center; padding: 0.6rem 0.7rem 0.1rem; }
h2 { display: flex; gap: 0.4rem; align-items: center; font-size: 1.2rem; }
.total { color: var(--muted-foreground); font-size: 0.78rem; }
.thermostat { display: flex; gap: 0.25rem; align-items: center; }
.thermostat input { width: 3.7rem; padding-inline: 0.5rem 0.2rem; font-weight: 700; }
.still-counts { flex-basis: 100%; padding-block: 0.2rem; color: var(--heat); font-size: 0.8rem; font-weight: 600; }

.cards { flex: 1; display: flex; flex-direction: column; gap: 0.55rem; padding: 0.5rem; }
