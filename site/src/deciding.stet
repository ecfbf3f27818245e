// Stops a decision once if someone else has changed what it's about.
import calls { CallError, Seen }
import ./sign_in

// These are Stet's words for the same stop.
const has_changed =
  "That wasn't saved, because this has changed since you opened it. Please check it and try again."

// `calls.deciding_on` takes whatever comes with the answer to a save for the person's own change,
// and signing in is a save. So if one brings a change, this goes on sending what was shown before
// it, until that has been refused. Pass each failure to `fail_with`.
pub helper decision_on<T: Owned + Copy + Equal>(shown: T) {
  live current = calls.deciding_on(shown)
  var held: Seen<T>? = none
  pub live seen: Seen<T> = @held else @current.seen

  task hold {
    run while sign_in.is_under_way and @held is none

    @held = @current.seen
  }

  task let_go {
    run while not sign_in.is_under_way and @held?.value == shown

    @held = none
  }

  pub fn fail_with(error: CallError) -> never {
    if @held is none or error.code != "changed_elsewhere" { fail error }
    @held = none
    fail CallError { ..error, message: has_changed }
  }
}
