// A correction to a weighing or the invoice counts only once it's sent. Until then she's reminded,
// and she's told if it's dropped.
import widgets/toasts

// The title of the page whose correction has just been dropped.
var dropped_from: Text? = none

task tell_of_dropped {
  restart on @dropped_from

  page = @dropped_from else return
  _ = await toasts.show_with_button(
    "Your correction on the {page} page was dropped. It hadn’t been written down.",
    "OK",
    kind: :warning,
  )
  @dropped_from = none
}

// This goes by its form's leaving the screen, so it covers every way of turning the page.
pub helper unsent_correction(page: Str, differs: Bool) {
  // This follows `differs`, but for one moment. A correction that's taken replaces its form at
  // once, so `differs` is still true as that form goes, and it would seem to have been dropped.
  var is_unsent = false

  task follow_form {
    restart on differs

    @is_unsent = differs

    // Word of the last one would now seem to be about this one.
    if differs { @dropped_from = none }
  }

  // `on_exit` runs when the task ends, so this waits for ever. Only the form's going can stop it.
  task notice_drop {
    _notice = on_exit(() => if @is_unsent { @dropped_from = page })
    await until false
  }

  pub fn mark_sent() {
    @is_unsent = false
    toasts.show("Corrected.", kind: :success)
  }
}

// This goes beside "Correct it".
pub view NotYetCorrected(differs: Bool) {
  <p class="caveat" role="status">
    if differs { "This isn’t corrected yet." }
  </p>
}
