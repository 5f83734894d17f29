// Every control that she tunes with, for the tests that try them all. Add any new one here.
import test_tabs { BrowserTab, css }
import ./rules/priority { Priority }
import ./rules/record { Part, Score }
import ./rules/scheme { Percent }

pub type Control =
  | suggest
  | undo
  | weight(Part, Percent)
  | hold(Part)
  | bar(Score)
  | best_bar
  | plot
  | priority(Priority)
  | back_to_todays
  | load

// Returns false if the page doesn't offer that control just now.
pub fn operate(tab: BrowserTab, control: Control) -> Bool {
  (target, typed): (Text, Text?) = match control {
    :suggest => ("Suggest a scheme", none)
    :undo => ("Undo", none)
    :weight(part, percent) => ("{part.label} weight", "{percent}")
    :hold(part) => ("Hold {part.label}", none)
    :bar(score) => ("Passing bar", "{score}")
    :best_bar => (css("#best-bar"), none)
    :plot => (css("#plot"), none)
    :priority(chosen) => ("Which mistake is worse?", chosen.label)
    :back_to_todays => ("Back to today's", none)
    :load => ("Load look 1", none)
  }

  if not tab.is_visible(target) or tab.is_disabled(target) { return false }
  if typed is some(text) { tab.type(target, text) } else { tab.click(target) }
  true
}
