// The top of the page, which says what it's for and can start another history.
import icons { Icon }
import widgets/dialog
import widgets/toasts
import ../archive
import ../desk

pub view Masthead() {
  <header class="masthead">
    <hgroup>
      <h1>"Scorecard calibration"</h1>
      <p>
        "Each dot is a made-up interview. "
        <b>"Good"</b>
        " candidates later won a client's final round, and "
        <b>"weak"</b> " ones lost it. Can you beat today's scheme at telling them apart?"
      </p>
    </hgroup>
    <button class="ghost" on.click={start_new_history()}>
      <Icon name={icons.dices}/>"New history"
    </button>
  </header>
}

action start_new_history() {
  skip if running

  given_up = archive.logbook
  saved = given_up.entries.size
  if saved > 0 {
    detail = "You'll get fresh records and an unbroken seal, and lose {saved.with_noun("saved scheme", "saved schemes")}."
    is_sure = await dialog.confirm(
      "Start a new history?",
      detail: detail,
      accept: "Start over",
      is_destructive: true,
    )
    if not is_sure { return }
  }

  archive.start_next_history(given_up) catch refusal {
    return toasts.show(refusal.message, kind: :error, duration: 10s)
  }

  desk.load_today()
  toasts.show("This is history {archive.history_number}. Its clients reward different things.")
}
