svg { display: block; width: 100% }
path { fill: none; stroke: var(--muted-foreground); stroke-width: 1.5 }

.box, .key { --edge: var(--muted-foreground); --fill: var(--card); --ink: var(--foreground) }
.ready { --edge: var(--primary); --fill: var(--primary); --ink: var(--primary-foreground) }
.awaits_part { --edge: #7c3aed; --fill: color-mix(in srgb, var(--edge) 14%, var(--card)) }
.short_of_bolts { --edge: #dc2626; --fill: color-mix(in srgb, var(--edge) 14%, var(--card)) }
.missing { --edge: #991b1b; --fill: color-mix(in srgb, var(--edge) 40%, var(--card)) }
.bolts_missing { --edge: #991b1b }
.awaits_inspection { --edge: #d97706; --fill: color-mix(in srgb, var(--edge) 20%, var(--card)) }
.done { --edge: #16a34a; --fill: color-mix(in srgb, var(--edge) 14%, var(--card)) }

.box { cursor: pointer }
.box rect { fill: var(--fill); stroke: var(--edge); stroke-width: 1.5 }
.box:hover rect { stroke-width: 3 }
.box text { fill: var(--ink); text-anchor: middle }
.name { font-weight: 700 }

.key {
  display: inline-flex;
  align-items: center;
  gap: 0.375rem;
  margin-inline-end: 0.5rem;
  font-size: 0.875rem;
}

.key::before {
  content: "";
  width: 1em;
  height: 1em;
  border: 1.5px solid var(--edge);
  border-radius: 3px;
  background: var(--fill);
}
