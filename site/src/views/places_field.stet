// The limit on final-round places, and how many of them the draft scheme fills.
import ../archive
import ../desk
import ../rules/places
import ./entry_field { EntryField }
import ./words

pub view PlacesField() {
  <div class="places">
    <label for="places">"Places"</label>
    <EntryField
      id="places"
      aria-describedby={if desk.limit is none { none } else { "places-filled" }}
      inputmode="numeric"
      placeholder="No limit"
      value={if desk.limit is some(limit) { "{limit}" } else { "" }}
      on.change={entry_field.finish(why_refused(), () => desk.set_limit(places.read(value)))}
    />
    if desk.limit is some(limit) {
      filled = places.filled(desk.draft, archive.history.open)
      <small id="places-filled">
        "Fills about {filled.with_commas()} of {words.places(limit)}"
        if filled > limit { ", " <b class="danger">"{filled - limit} over"</b> }
      </small>
    }
  </div>
}

fn why_refused() -> Text {
  rule = "Places has to be blank or a whole number from 1 to {places.candidates}"
  kept = if desk.limit is some(limit) { "it's still {limit}" } else { "there's still no limit" }
  "{rule}, so {kept}."
}
