.questions { display: grid; grid-template-columns: 3fr 2fr; gap: 0.5rem 1rem; align-items: start }
.questions > * { margin: 0 }
h3 { grid-column: 1 / -1; overflow-wrap: anywhere }
fieldset { padding: 0; border: 0 }
fieldset label { min-height: 2.75rem; align-items: center }
