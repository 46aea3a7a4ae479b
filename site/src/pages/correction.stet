// A correction counts only once it's sent. Until then she's reminded, and told if it's dropped.
import widgets/toasts

// The title of the page whose correction has just been dropped.
var dropped_from: Text? = none

task tell_of_dropped {
  restart on @dropped_from

  page = @dropped_from else return
  _ = await toasts.show_with_button(
    "Your correction on the {page} page was dropped. It hadn’t been written down.",
    "OK",
    kind: :warning,
  )
  @dropped_from = none
}

// This goes by its form's leaving the screen, so it covers every way of turning the page.
pub helper correction(page: Str, differs: Bool) {
  var is_unsent = false

  task follow_form {
    restart on differs

    @is_unsent = differs

    // Word of the last one would now seem to be about this one.
    if differs { @dropped_from = none }
  }

  task notice_drop {
    _notice = on_exit(() => if @is_unsent { @dropped_from = page })
    await until false
  }

  pub fn confirm() {
    @is_unsent = false
    toasts.show("Corrected.", kind: :success)
  }
}

// This goes beside "Correct it".
pub view NotYetCorrected(differs: Bool) {
  <p class="caveat" role="status">
    if differs { "This isn’t corrected yet." }
  </p>
}
