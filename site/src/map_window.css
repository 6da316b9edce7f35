.map { position: relative }
.drawing { flex: none; margin: auto }

@media screen {
  /* --height is the drawing's own, and a scroll bar takes a little more. */
  .scroller {
    display: flex;
    height: clamp(20rem, var(--height) * 1px + 1.25rem, 80svh);
    overflow: auto;
    background: var(--card);
  }
}

@media print { .drawing { max-width: 100% } }
