.fetch-list { display: flex; flex-wrap: wrap; gap: 0.5rem; margin: 0; padding: 0; list-style: none }
.fetch-list b { font-size: 1.375rem; line-height: 1.2 }
.fetch-list small { color: inherit }

.fetch-list li {
  display: grid;
  min-width: 6rem;
  margin: 0;
  padding: 0.5rem 0.875rem;
  border-radius: 3px;
  background: var(--tape);
  color: var(--tape-ink);
}

.tray-card {
  display: flex;
  flex-direction: column;
  margin: 0;
  padding: 0;
  overflow: hidden;
  break-inside: avoid;
}

.tray-card ul { margin: 0; padding: 0.5rem 1rem; list-style: none }

.tray-card li {
  position: relative;
  display: flex;
  justify-content: space-between;
  gap: 1rem;
  margin: 0;
  padding-block: 0.375rem;
}

.tray-card li > span { white-space: nowrap }

.tray-label {
  display: flex;
  flex-wrap: wrap;
  align-items: baseline;
  justify-content: space-between;
  gap: 0.25rem 1rem;
  padding: 0.625rem 1rem;
  background: var(--tape);
  color: var(--tape-ink);
}

.tray-label h2 { margin: 0; color: inherit }
.tray-actions { margin-top: auto; padding: 0 1rem 0.75rem }
.missing-line { margin: 0 }
.tray-card .missing-line { padding: 0 1rem 0.5rem }
