// Saves the draft, which is what lets it meet the sealed records.
import icons { Icon }
import widgets/toasts
import ../archive
import ../desk
import ../presses/press

pub view SaveForm() {
  var name = ""
  var has_just_saved = false
  live position = archive.logbook.find(desk.draft)
  live looks = archive.logbook.entries.size

  fn save() {
    if @position is some(position) { return archive.show(position) }
    archive.save(@name, desk.draft, desk.priority) catch refusal {
      return toasts.show(refusal.message, kind: :error, duration: 10s)
    }

    (@name, @has_just_saved) = ("", true)
  }

  // A dialog gives the focus back to where it was, but a save takes the name field away.
  task take_focus_after_result {
    run while @has_just_saved and not archive.is_showing

    Window.focus("save")
    @has_just_saved = false
  }

  sealed_count = archive.history.sealed_count()

  <form class="panel envelope" aria-label="Save" on.submit={save()}>
    <div class="seal-note">
      <span class="seal" class.broken={@looks > 0}>
        <Icon name={if @looks == 0 { icons.lock } else { icons.lock_open }}/>
      </span>
      <p>
        if archive.is_unreadable {
          <b>"Your saved schemes couldn't be read."</b>
          " This is the first history again, and you may have seen its sealed records."
        } else if @looks == 0 {
          <b>"{sealed_count} more records are sealed."</b> " Save a scheme to try it on them."
        } else {
          <b>"{@looks.with_noun("look", "looks")} at the sealed records."</b>
          " Only saved schemes meet them."
        }
      </p>
    </div>
    <div class="save-row">
      if @position is none {
        <input
          aria-label="Name for this scheme"
          maxlength="40"
          placeholder={archive.default_name}
          value={edit @name}
        />
      }
      // A press can finish an allowance, and so change the scheme. The key makes that another
      // button, so a press that began on "See how it did" doesn't end by taking a look.
      <button
        id="save"
        key={@position is none}
        class="primary"
        data-press={if @position is none { press.Effect.changes } else { press.Effect.only_shows }}
      >
        if @position is none { "Save and reveal" } else { "Saved. See how it did" }
      </button>
    </div>
  </form>
}
