.orders { display: grid; grid-template-columns: repeat(auto-fill, minmax(min(24rem, 100%), 1fr)); gap: 0.8rem; }

.order {
  display: flex;
  flex-direction: column;
  gap: 0.3rem;
  padding: 0.8rem 1rem 1rem;
  border: 1px solid var(--border);
  border-radius: 1rem;
  background: var(--card);
  overflow-wrap: anywhere;
}

header { display: flex; gap: 0.3rem; align-items: center; }
h2 { flex: 1; font-size: 1.3rem; }
.goods { font-weight: 600; }
.due { display: flex; flex-wrap: wrap; gap: 0.2rem 0.5rem; align-items: center; }

.held {
  --bloom-width: 2rem;
  display: flex;
  flex-wrap: wrap;
  gap: 0.2rem 0.5rem;
  align-items: center;
  justify-content: end;
  padding: 0.4rem 0 0;
  border-top: 1px solid var(--border);
  border-radius: 0;
  text-align: start;
}

.about { flex: 1 1 8rem; display: grid; }
.about small { color: var(--muted-foreground); }
footer { display: flex; gap: 0.4rem; margin-top: auto; padding-top: 0.5rem; }
footer > button { flex: 1; }
