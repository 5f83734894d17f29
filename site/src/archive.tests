// Saved schemes are the only lasting thing that she makes, so these try the ways of losing them.
import test_tabs { BrowserTab, css, open_tab, wait }
import ./by_hand { todays_weights }
import ./reading { counts_shown, expect_plot }
import ./tuning { all_controls, operate }

with test_tabs

type Step = save | start_over

fn perform(tab: BrowserTab, step: Step, bar: Int) {
  match step {
    :save => {
      tab.type("Passing bar", "{bar}")
      tab.type("Name for this scheme", "At {bar}")
      tab.click("Save and reveal")
    }
    :start_over => tab.click("New history")
  }

  for button in ["Back to tuning", "Start over"] {
    if tab.is_visible(button) { tab.click(button) }
  }
}

fn listed(tab: BrowserTab) -> List<Text> { tab.texts(css(".saved-name b")) }

const meanwhile: List<List<Step>> = [[], [:save], [:start_over], [:start_over, :save]]

test "whatever another tab does meanwhile, a yes erases only the schemes that it was asked about" {
  set_time_limit(120s)
  steps = meanwhile[each(0..meanwhile.size)]
  (asking, other) = (open_tab("/"), open_tab("/"))
  perform(asking, :save, 40)
  asking.click("New history")
  asked_about = listed(other)
  for step in steps { perform(other, step, 41) }

  before = listed(other)
  asking.click("Start over")
  expect before.all(name => asked_about.has(name) or listed(other).has(name))
  if steps.is_empty() { expect listed(other).is_empty() }
}

fn stored_logbook(tab: BrowserTab) -> Text {
  tab.stored(:local, "logbook") else panic("a scheme was saved")
}

test "a saved scheme outlasts a hold and a reload" {
  tab = open_tab("/")
  perform(tab, :save, 50)
  tab.click("Hold Design")
  tab.reload()
  expect listed(tab) == ["At 50"] and tab.is_visible("1 look at the sealed records.")
}

// This reads storage itself, since an open tab goes on listing schemes that have been overwritten.
test "no tuning control changes or loses a saved scheme" {
  set_time_limit(120s)
  control = all_controls()[each(0..all_controls().size)]
  tab = open_tab("/")
  perform(tab, :save, 50)
  text = stored_logbook(tab)

  // After a suggestion, every control is on offer. The second use lets go of a hold.
  tab.click("Suggest a scheme")
  if control == :best_bar { tab.type("Passing bar", "20") }
  expect stored_logbook(tab) == text
  expect operate(tab, control) and stored_logbook(tab) == text
  _ = operate(tab, control)
  wait(11s)
  expect stored_logbook(tab) == text

  tab.reload()
  expect listed(tab) == ["At 50"] and tab.is_visible("1 look at the sealed records.")
}

test "whatever another tab does, a result stays as it is until its look is gone" {
  set_time_limit(120s)
  steps = meanwhile[each(0..meanwhile.size)]
  (reading, other) = (open_tab("/"), open_tab("/"))
  perform(reading, :save, 40)
  reading.click("Result of look 1")
  var expected = reading.texts(css(".reveal"))
  expect expected.size == 1

  // After a new history, this saves the same scheme, with the same name and position.
  for step in steps {
    perform(other, step, if expected.is_empty() { 40 } else { 41 })
    if step == :start_over { expected = [] }
    expect reading.texts(css(".reveal")) == expected
  }
}

// A tab that was asleep hears of several changes as one.
test "whatever takes its look's place in storage, a result closes for good, and never changes" {
  set_time_limit(120s)
  tab = open_tab("/")
  perform(tab, :save, 40)
  tab.click("Result of look 1")
  (read_first, text) = (tab.texts(css(".reveal")), stored_logbook(tab))

  // An open tab keeps the last logbook that it could read, so damage doesn't take the look away.
  tab.store(:local, "logbook", text.replace("]}", ""))
  expect tab.texts(css(".reveal")) == read_first and listed(tab) == ["At 40"]

  replacements: List<Text?> = [
    text.replace(`"history_number":1`, `"history_number":2`),
    text.replace(`"bar":40`, `"bar":41`),
    text.replace("balanced", "keep_good"),
    text.replace("At 40", "Another"),
    none,
  ]
  replacement = replacements[each(0..replacements.size)]
  always(
    () => tab.texts(css(".reveal")).all(now => read_first.has(now)),
    () => {
      for stored in [replacement, some(text)] {
        tab.store(:local, "logbook", stored)
        expect not tab.is_visible(css(".reveal"))
      }
    },
  )
}

// What the page has to say about the history, its seal and the looks at it.
fn account(tab: BrowserTab) -> List<Text> {
  tab.texts(css("#logbook, .seal-note, #sets td:nth-child(3)"))
}

test "whenever storage fills up, the page shows no look or history that a reload would forget" {
  set_time_limit(120s)
  (has_saved, refused) = (each(false, true), each(Step.save, Step.start_over))
  tab = open_tab("/")
  if has_saved { perform(tab, :save, 40) }
  before = account(tab)

  tab.set_storage_full(true)
  perform(tab, refused, 41)
  expect account(tab) == before

  // Nor does the refused step come back with the next one that's stored.
  tab.set_storage_full(false)
  perform(tab, :save, 42)
  expect listed(tab).join(", ") == if has_saved { "At 42, At 40" } else { "At 42" }
  after = account(tab)
  tab.reload()
  expect account(tab) == after
}

test "taking back a refused save never costs another tab its schemes" {
  set_time_limit(120s)
  (refused, other) = (open_tab("/"), open_tab("/"))
  refused.set_storage_full(true)
  perform(refused, :save, 40)
  refused.set_storage_full(false)
  perform(other, :save, 41)

  // This tab can't save again until it's reloaded, which it has asked for.
  perform(refused, :save, 42)
  expect listed(other) == ["At 41"] and not listed(refused).has("At 42")
  refused.reload()
  perform(refused, :save, 42)
  expect listed(other) == ["At 42", "At 41"]
}

test "however the logbook is damaged, the page says so and doesn't call the seal unbroken" {
  set_time_limit(120s)
  (sound, damaged) =
    each(("]}", ""), ("balanced", "lenient"), (`"coding":50`, `"coding":51`), (":40", ":101"))
  tab = open_tab("/")
  expect tab.has_text(css("main"), "unbroken") and not tab.has_text(css("main"), "couldn't be read")
  perform(tab, :save, 40)
  tab.store(:local, "logbook", stored_logbook(tab).replace(sound, damaged))
  tab.reload()
  expect tab.has_text(css("main"), "couldn't be read") and not tab.has_text(css("main"), "unbroken")
}

test "an open tab keeps its history and schemes over damage until it's reloaded, though it warns" {
  tab = open_tab("/")
  perform(tab, :start_over, 40)
  perform(tab, :save, 40)
  before = counts_shown(tab)
  tab.store(:local, "logbook", stored_logbook(tab).replace("]}", ""))
  expect tab.has_text(css(".seal-note"), "This is the first history again")
  expect listed(tab) == ["At 40"] and counts_shown(tab) == before

  tab.reload()
  expect listed(tab).is_empty()
  expect_plot(tab, todays_weights, 40)
}
