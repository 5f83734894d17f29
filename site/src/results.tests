// The limits in package.stet keep the seal. These read the page back, in case those are widened.
import test_tabs { BrowserTab, css, open_tab }
import ./by_hand
import ./rules/invent

with test_tabs

fn tune(tab: BrowserTab) {
  tab.click("Suggest a scheme")
  tab.click("Back to today's")
  tab.type("Coding weight", "10")
  tab.click(css("#best-bar"))
  tab.type("Passing bar", "47")
}

// All that's under the bar's slider after `tune`, worked out from the open records.
fn beside_the_bar() -> Text {
  counts = by_hand.six_counts(invent.history(1).open, [10, 18, 27, 45], 47)
  passed = by_hand.percent(counts.passed(), 600)
  "Passing bar 47 Passes {passed} of candidates. Today passes 38%."
}

test "tuning saves nothing, and shows nothing of the sealed records but their number" {
  tab = open_tab("/")
  tune(tab)
  expect tab.stored(:local, "logbook") is none
  expect tab.count(css(".reveal")) == 0 and tab.count(css(".dot")) == 600
  expect tab.texts(css("#logbook")) == [
    "Saved schemes None yet, so the seal is unbroken. Make the first one count: it's the only blind test.",
  ]
  expect tab.texts(css("aside")) == [
    "Your scheme Back to today's "
      + "Coding 10% Good candidates lead weak ones by 7 points. "
      + "Debugging 18% Good candidates lead weak ones by 22 points. "
      + "Design 27% Good candidates lead weak ones by 13 points. "
      + "Communication 45% Good candidates lead weak ones by 7 points. "
      + "{beside_the_bar()} No allowances in use Which mistake is worse? Both are as bad Places Suggest a scheme "
      + "400 more records are sealed. Save a scheme to try it on them. Save and reveal",
  ]
}

test "a save stores the scheme that it reveals, and doesn't break the seal for the next one" {
  tab = open_tab("/")
  tab.type("Passing bar", "70")
  tab.type("Which mistake is worse?", "Passing a weak one is twice as bad")
  for step in ["Save and reveal", "Back to tuning"] { tab.click(step) }
  listed = tab.texts(css("#logbook"))

  tune(tab)
  expect tab.texts(css("#logbook")) == listed and tab.count(css(".reveal")) == 0
  expect tab.texts(css(".slider.bar")) == [beside_the_bar()]
  zeros = ["chat_server", "log_parser", "rate_limiter", "ride_matcher", "seat_booking"].map(
    set => `"` + set + `":{"coding":0,"debugging":0,"design":0,"communication":0}`
  )
  expect tab.stored(:local, "logbook")
    == `{"history_number":1,"entries":[{"name":"Scheme 1","scheme":{"weights":{"coding":50,"debugging":10,"design":15,"communication":25},"bar":70,"allowances":{`
      + zeros.join(",")
      + `}},"priority":"stop_weak"}]}`
}
