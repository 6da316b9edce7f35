.history { margin: 0; padding: 0; list-style: none }
.history p { margin: 0 }

.history li {
  position: relative;
  margin: 0 0 0 0.25rem;
  padding: 0 0 0.75rem 1rem;
  border-inline-start: 2px solid var(--border);
}

.history li:last-child { padding-bottom: 0; border-color: transparent }

.history li::before {
  content: "";
  position: absolute;
  inset: 0.45em auto auto -5px;
  width: 8px;
  height: 8px;
  border-radius: 50%;
  background: var(--muted-foreground);
}
