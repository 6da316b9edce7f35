#store-search { display: block; width: 100%; min-height: 2.75rem }
.shelf { margin-top: 1.5rem }

.stored-tray {
  display: grid;
  grid-template-columns: minmax(0, 1fr) auto;
  align-items: center;
  gap: 0.5rem 0.75rem;
  margin: 0;
  padding: 0.75rem 0.875rem;
}

.stored-tray > .row { display: flex; grid-column: 1 / -1; gap: 0.25rem 0.5rem }
.stored-tray a { text-decoration: none }
.stored-tray small { white-space: normal }
.contents { margin: 0 }
