// Works the page's controls. `Control` has every one that she tunes with, for the tests that try
// them all, so add any new one there.
import test_tabs { BrowserTab, css }
import ./rules/priority { Priority }
import ./rules/record { Part, QuestionSet, Score }
import ./rules/scheme { Percent }

pub type Control =
  | suggest
  | undo
  | weight(Part, Percent)
  | hold(Part)
  | bar(Score)
  | best_bar
  | plot
  | priority(Priority)
  | back_to_todays
  | load
  | allowance(Text)
  | even_out
  | clear_allowances
  | places(Text)

// A bar of 55 is where the first suggestion puts it, so that one may change nothing. So may an
// allowance of 0, and one of x is refused.
pub fn all_controls() -> List<Control> {
  others: List<Control> = [
    :suggest, :undo, :bar(55), :bar(60), :best_bar, :plot, :back_to_todays, :load,
    :allowance("7"), :allowance("0"), :allowance("x"), :even_out, :clear_allowances,
    :places("450"), :places("x"),
  ]
  others
    + Part.all.map(part => Control.weight(part, 30))
    + Part.all.map(part => Control.hold(part))
    + Priority.all.map(chosen => Control.priority(chosen))
}

// Where a control is, and what to type there if it's a field or a slider.
pub fn target_of(control: Control) -> (Text, Text?) {
  match control {
    :suggest => ("Suggest a scheme", none)
    :undo => ("Undo", none)
    :weight(part, percent) => ("{part.label} weight", "{percent}")
    :hold(part) => ("Hold {part.label}", none)
    :bar(score) => ("Passing bar", "{score}")
    :best_bar => (css("#best-bar"), none)
    :plot => (css("#plot"), none)
    :priority(chosen) => ("Which mistake is worse?", chosen.label)
    :back_to_todays => ("Back to today's", none)
    :load => ("Load look 1", none)
    :allowance(text) => (field_for(:ride_matcher, :coding), text)
    :even_out => ("Even out the sets", none)
    :clear_allowances => ("Clear allowances", none)
    :places(text) => ("Places", text)
  }
}

// Returns false if the page doesn't offer that control just now.
pub fn operate(tab: BrowserTab, control: Control) -> Bool {
  (target, typed) = target_of(control)
  if not tab.is_visible(target) or tab.is_disabled(target) { return false }

  // Buttons are pressed by key, since a pile of toasts can cover one for a few seconds.
  match typed {
    some(text) => tab.type(target, text)
    none if control == :plot => tab.click(target)
    none => tab.press_in(target, "enter")
  }

  if control is :allowance(_) | :places(_) { tab.press("enter") }
  true
}

pub fn field_for(set: QuestionSet, part: Part) -> Text {
  "Allowance for {set.label}'s {part.label.lower_ascii()}"
}

pub fn allow(tab: BrowserTab, set: QuestionSet, part: Part, typed: Str) {
  tab.type(field_for(set, part), typed)
  tab.press("enter")
}

pub fn limit_places(tab: BrowserTab, typed: Str) {
  tab.type("Places", typed)
  tab.press("enter")
}

// A pile of toasts can cover the button, but doesn't stop a key.
pub fn suggest_by_key(tab: BrowserTab) { tab.press_in("Suggest a scheme", "enter") }

// All that a finger can slide.
pub fn slidable() -> List<Text> {
  Part.all.map(part => "{part.label} weight") + ["Passing bar", css("#plot")]
}

pub fn save_at_bar(tab: BrowserTab, bar: Int) {
  tab.type("Passing bar", "{bar}")
  tab.click("Save and reveal")
}
