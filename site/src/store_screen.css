.shelf { margin-top: 1.5rem }
.shelf h2 { overflow-wrap: anywhere }
.piece-title { row-gap: 0.25rem }
.piece-title a { max-width: 100%; text-decoration: none }
.contents { margin: 0.25rem 0 0 }
