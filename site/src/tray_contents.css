.missing-line { margin: 0 }
