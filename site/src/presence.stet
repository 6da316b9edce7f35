// A save can finish after the view that it was pressed in has gone.

// Whether the view that declares this is still drawn. Once it has gone, a handler's plain call does
// nothing, so this is only for where that call is awaited, or something else has to be done.
pub helper presence() {
  pub var is_drawn = true

  task watch {
    on_exit(() => { @is_drawn = false })
    await until false
  }
}
