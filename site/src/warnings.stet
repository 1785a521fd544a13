// A save that would act on something its author hasn't seen is stopped once, with a warning. The
// screen then shows what's new, so the form catches up, and the next press goes through.
import calls { CallError }

// `code` is that of the refusal which is the warning.
pub helper warning(code: Str, on.catch_up) {
  var given = 0

  // A form passes each refusal through this on its way to the screen.
  pub fn noticed(refusal: CallError) -> CallError {
    if refusal.code == code { @given += 1 }
    refusal
  }

  // This is a task, which gets the record that came with the refusal. The handler that made the
  // save keeps the one that was shown at its press.
  task catch_up {
    restart on @given

    if @given > 0 { on.catch_up() }
  }
}
