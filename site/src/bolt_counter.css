output b { font-size: 1.75rem }

.bolts { display: flex; flex-wrap: wrap; gap: 0.25rem }
.bolt { width: 3rem; height: 2.75rem; padding: 0; opacity: 1 }

.bolt span {
  display: grid;
  place-items: center;
  width: 100%;
  height: 100%;
  clip-path: polygon(25% 2%, 75% 2%, 100% 50%, 75% 98%, 25% 98%, 0 50%);
  background: var(--border);
  font-weight: 700;
}

.bolt[aria-pressed=true] span { background: var(--primary); color: var(--primary-foreground) }
.bolt:disabled span { background: var(--muted-foreground); color: var(--background) }
.bolt.lost span { background: none; color: var(--muted-foreground); text-decoration: line-through }
