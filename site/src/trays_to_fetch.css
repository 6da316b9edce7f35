.fetch-list { display: flex; flex-wrap: wrap; gap: 0.5rem; margin: 0; padding: 0; list-style: none }
.fetch-list b { font-size: 1.375rem; line-height: 1.2 }
.fetch-list small { color: inherit }

.fetch-list li {
  display: grid;
  min-width: 6rem;
  margin: 0;
  padding: 0.5rem 0.875rem;
  border-radius: 3px;
  background: var(--tape);
  color: var(--tape-ink);
}
