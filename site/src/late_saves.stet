// What a form does after its save, which can finish long after its author has gone on to something
// else. It mustn't then close or clear anything that he has opened since.
//
// 1. Await the save in a view that goes just when its dialog does. If the save can take its own
//    form away, as a refit does, await it in a view around that form.
// 2. Then close the dialog by calling a handler with no `await`, as in `on.close()`. That does
//    nothing once the view has gone, and the tests print a note when it happens. Awaiting the
//    handler, or setting a var or the address, would close whatever is open by then.
// 3. If the form opens inside a dialog that has other saves, keep it in an `inner_form`.
// 4. Add the save and the form to the tables in src/late_saves.tests.
//
// Four places need more than that, and each says why: `PieceActions.delete`, `add_practice_engine`,
// `CheckDialog` and `has_bolts_on_their_way`.

// The forms that can be opened inside one dialog. A save closes that only if they're all closed.
pub helper inner_forms() {
  var open_count = 0
  pub live are_closed = @open_count == 0

  pub fn add_open(change: Int) { @open_count += change }
}

// Whether one of them is open.
pub helper inner_form(among: inner_forms) {
  pub var is_open = false

  pub fn open() {
    if not @is_open { among.add_open(1) }
    @is_open = true
  }

  pub fn close() {
    if @is_open { among.add_open(-1) }
    @is_open = false
  }
}

// Whether the view that declares this is still drawn. It's for a save that has something else to do
// if its dialog has gone.
pub helper presence() {
  pub var is_drawn = true

  task watch {
    on_exit(() => { @is_drawn = false })
    await until false
  }
}
