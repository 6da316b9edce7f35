.tray-card {
  display: flex;
  flex-direction: column;
  margin: 0;
  padding: 0;
  overflow: hidden;
  break-inside: avoid;
}

.tray-card ul { margin: 0; padding: 0.5rem 1rem; list-style: none }

.tray-card li {
  position: relative;
  display: flex;
  justify-content: space-between;
  gap: 1rem;
  margin: 0;
  padding-block: 0.375rem;
}

.tray-card li > span { white-space: nowrap }

.tray-label {
  display: flex;
  flex-wrap: wrap;
  align-items: baseline;
  justify-content: space-between;
  gap: 0.25rem 1rem;
  padding: 0.625rem 1rem;
  background: var(--tape);
  color: var(--tape-ink);
}

.tray-label h2 { margin: 0; color: inherit }
.tray-actions { margin-top: auto; padding: 0 1rem 0.75rem }
.tray-card :global(.missing-line) { padding: 0 1rem 0.5rem }
