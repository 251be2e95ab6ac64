.advice {
  display: flex;
  flex-wrap: wrap;
  gap: 0.5rem 0.8rem;
  align-items: center;
  min-height: 4.8rem;
  padding: 0.5rem 1rem;
  border: 1px solid var(--border);
  border-radius: 1rem;
  background: var(--card);
}

.alarmed { border-color: var(--heat); }
.alarmed h2 { color: var(--heat); }
.words { flex: 1 1 14rem; }
h2 { font-size: 1.2rem; }
