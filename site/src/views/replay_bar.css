.replay {
  display: flex;
  flex-wrap: wrap;
  gap: 0.3rem 0.9rem;
  align-items: center;
  justify-content: space-between;
  padding: 0.55rem 1rem;
  background: #0e1229;
}

button { width: 9rem; background: var(--news); color: var(--night); font-weight: 600 }
input { flex: 1; accent-color: var(--news); --ring: var(--news); --primary: var(--news) }
.progress { width: 10.5rem; font-size: 0.85rem; font-variant-numeric: tabular-nums; text-align: end }

@media (max-width: 700px) {
  input { flex-basis: 100%; order: 1 }
}
