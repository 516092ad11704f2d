.chosen {
  max-height: 14rem;
  overflow: auto;
  padding: 0.75rem 1rem;
  padding-inline-start: 2.5rem;
  border-radius: var(--radius);
  background: var(--muted);
  font-weight: 500;
  overflow-wrap: anywhere;
}

.out-of-date { display: grid; justify-items: start; gap: 0.5rem }
