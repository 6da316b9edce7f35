@import "stet/look";

/* The build works out the page's colors from this one, which is the blue of a fitter's overalls. */
@palette { color: #1d4f9c; gray: warm }

/* The app is read on a phone, in daylight, and pressed with oily thumbs. */
:root { --font-size: 16px; --radius: 0.5rem; --tape: #fde9a9; --tape-ink: #422006 }

/* Any name may be long, with no space to break at. The look's buttons don't shrink or wrap. */
main, dialog, .toast { overflow-wrap: anywhere }
button.stretched, [role=option], .work > button { flex: initial; white-space: normal }

.me { flex-wrap: nowrap; gap: 0.5rem; min-width: 0; color: inherit; text-decoration: none }
.me > :last-child { overflow: hidden; text-overflow: ellipsis }

nav .badge {
  min-width: 1.4em;
  justify-content: center;
  border-radius: 1em;
  background: var(--tape);
  color: var(--tape-ink);
  font-weight: 700;
}

.cards {
  display: grid;
  grid-template-columns: repeat(auto-fill, minmax(min(19rem, 100%), 1fr));
  gap: 1rem;
  padding: 0;
  list-style: none;
}
.cards:empty { display: none }
.car-card { position: relative; display: flex; flex-direction: column; gap: 0.75rem; margin: 0 }

.card-foot {
  display: flex;
  flex-wrap: wrap;
  justify-content: space-between;
  gap: 0.375rem 1rem;
  margin-top: auto;
  font-size: 0.875rem;
}

.card-foot progress { width: 100% }

/* A Ghanaian number plate, with the flag's colors down its edge. */
.plate {
  align-self: start;
  width: fit-content;
  padding: 0.1em 0.55em 0.1em 0.95em;
  border: 2px solid #1c1917;
  border-radius: 0.3em;
  background: linear-gradient(#ce1126 33%, #fcd116 33% 67%, #006b3f 67%) 0 0 / 0.45em 100% no-repeat #fff;
  color: #1c1917;
  font-family: ui-monospace, monospace;
  font-weight: 700;
  text-transform: uppercase;
  white-space: nowrap;
}

/* A link that makes the whole of its card or row pressable. */
.stretched { color: inherit; text-decoration: none }
.stretched::after { content: ""; position: absolute; inset: 0 }
.card:has(.stretched:hover) { border-color: var(--primary) }

/* Pieces */

/* A tray's name, as if on a strip of masking tape. */
.tray {
  padding: 0.15em 0.6em;
  border-radius: 2px;
  background: var(--tape);
  color: var(--tape-ink);
  font-size: 0.875em;
  font-weight: 700;
}

/* Where a tray is kept. */
.place { display: inline-flex; align-items: center; gap: 0.25rem }
.place > svg { flex: none }
.tray-label .place { width: 100% }

.piece-row {
  position: relative;
  gap: 0.75rem;
  flex-wrap: nowrap;
  align-items: center;
  margin: 0;
  padding: 0.625rem 0.875rem;
}

.piece-row > div { flex: 1; min-width: 0 }
.piece-row > * { align-self: center }
.piece-row:has(.stretched:hover) { background: var(--muted) }
.piece-row small { white-space: normal }
.verb { pointer-events: none }
.on-order { color: light-dark(#6d28d9, #c4b5fd) }
.badge.on-order { background: color-mix(in srgb, currentColor 12%, transparent) }
.piece-title { display: flex; flex-wrap: wrap; align-items: center; gap: 0 0.5rem }
.piece-title .badge { max-width: 100%; white-space: normal }

/* The tray's tag is beside the name where there's room, and otherwise under it. */
.piece-body { display: flex; flex-wrap: wrap; align-items: center; gap: 0.25rem 0.75rem }
.piece-body > div { flex: 1 1 9rem }

/* The icon at the start of a row, in its status's color. */
.mark {
  display: grid;
  flex: none;
  place-items: center;
  width: 2rem;
  height: 2rem;
  border-radius: 50%;
  background: color-mix(in srgb, currentColor 12%, transparent);
}

.side-form { align-self: start }
.password-form { max-width: 26rem }
.pair { display: grid; grid-template-columns: 1fr 1fr; gap: 1rem }
.cover-picker { display: grid; gap: 0.375rem }

/* A car's screen */

.figures { grid-template-columns: none; grid-auto-flow: column; grid-auto-columns: 1fr }
.figures dd { font-size: 1.625rem }

@media (width < 30rem) {
  .figures:has(> :nth-child(4)) { grid-template-columns: 1fr 1fr; grid-auto-flow: row }
}

.figures .of {
  color: var(--muted-foreground);
  font-size: 1rem;
  font-weight: 400;
  letter-spacing: 0;
}

h1 .plate { align-self: center; font-size: 0.7em }
.panel { gap: 1.5rem }
.halves { --column-width: 22rem; gap: 1.5rem 2rem }
.halves > .stack { gap: 1.5rem }
.group { display: grid; gap: 0.5rem; align-content: start; margin: 0; padding: 0; border: 0 }

.group > .list {
  margin: 0;
  overflow: hidden;
  border: 1px solid var(--border);
  border-radius: var(--radius);
  background: var(--card);
}

.group > .list:empty { display: none }
.stop { margin-top: 2rem }
.stop > h2 { flex-wrap: wrap }
.stop > h2 a { color: inherit }
.group > h2 { display: flex; align-items: center; gap: 0.5rem; margin: 0 }

@media screen { .paper-only { display: none } }
@media print { .screen-only, .figures, [role=tablist], main > header > .row { display: none } }

/* A piece's dialog */

.piece-dialog { width: 34rem }

.dialog-title {
  display: flex;
  align-items: start;
  justify-content: space-between;
  gap: 0.5rem;
}

.note {
  padding-inline-start: 0.75rem;
  border-inline-start: 3px solid var(--border);
  white-space: pre-line;
}

.work { padding: 1rem; border-radius: var(--radius); background: var(--muted) }

.work button:not(.primary, .danger, .plain) {
  border: 1px solid var(--input);
  background: var(--card);
}

.work > button { width: 100%; min-height: 3rem }
.facts { display: grid; grid-template-columns: auto 1fr; gap: 0.5rem 1.25rem; margin: 0 }
.facts dt { color: var(--muted-foreground) }
.facts dd { display: grid; gap: 0.25rem; margin: 0 }
.facts p { flex-wrap: nowrap; justify-content: space-between; margin: 0 }
.facts .badge { flex: none }

@media (width < 30rem) {
  .facts { grid-template-columns: 1fr; gap: 0.125rem }
  .facts dd + dt { margin-top: 0.5rem }
}

.photo img { display: block; width: 100%; max-height: 16rem; object-fit: contain }

/* Signing in */

.gate { max-width: 28rem; margin-inline: auto; padding: min(10vh, 6rem) 1rem }
.sign-in { width: 100%; max-width: 26rem; margin-inline: auto }

.emblem {
  display: grid;
  place-items: center;
  width: 3rem;
  height: 3rem;
  border-radius: var(--radius);
  background: var(--primary);
  color: var(--primary-foreground);
  font-size: 1.5rem;
}

.signed-out { visibility: hidden }
.sign-in-again { width: 26rem; border: 0; background: none; box-shadow: none }
.sign-in-again[open] { display: grid; gap: 1rem }
.sign-in-again > .row { order: -1 }
.sign-in-again::backdrop { background: var(--background) }
fieldset[name=code] { display: contents }
