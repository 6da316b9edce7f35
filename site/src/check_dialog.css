.questions { display: grid; gap: 0.5rem }
.questions > * { margin: 0 }
fieldset { padding: 0; border: 0 }

/* Each answer is large enough for a thumb. */
fieldset label { flex: 1; padding: 0.625rem 0.75rem; border-radius: var(--radius); background: var(--card) }
