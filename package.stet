stet 56 sha384:658c0ceddce032c2ec93ad0d6c2df790ca35b82e3f3ce2910de0543e517042ed50e513aa28f6096ac7d51be6bb79e9c1

// The sites that the page may load from or send to. It checks each address against this as it runs (stet doc NEEDS, Pages).
limits site
  may connect to self

  // The seal holds until a scheme is saved. The sealed records are made in invent.stet and read in
  // history.stet. Whatever is added to either is shut to the page too, until it's listed here.
  only site/src/archive may use site/src/rules/invent.stet
  nobody may use site/src/rules/invent.stet except site/src/rules/invent.history
  only site/src/rules/invent may use site/src/rules/history.History.new
  only site/src/results may use site/src/rules/history.stet except site/src/rules/history.History.new, site/src/rules/history.History.sealed_count, site/src/rules/history.History.suggestion

  // The only logbook is the stored one, which Save adds to and New history empties. Reading JSON
  // could forge another.
  only site/src/archive may use site/src/rules/logbook.stet except site/src/rules/logbook.Logbook.find
  only site/src/archive, site/src/session may use Storage, storage.slot, json.decode, json.try_decode
  only site/src/views/save_form may use site/src/archive.save
  only site/src/views/masthead may use site/src/archive.start_next_history

  // Sealed records never influence a suggestion. What's known of them reaches just two views.
  only site/src/views/reveal, site/src/views/logbook_table may use site/src/results.stet
  only site/src/app may use site/src/views/reveal.stet, site/src/views/logbook_table.stet
  only site/src/views/reveal may use site/src/archive.shown

  // Neither of those two can read or move the sliders. Never put a view on both lists.
  only site/src/desk may use site/src/session.stet
  only site/src/views/advice, site/src/views/allowance_grid, site/src/views/candidate_table, site/src/views/controls, site/src/views/curve, site/src/views/masthead, site/src/views/places_field, site/src/views/plot, site/src/views/save_form, site/src/views/set_table may use site/src/desk.stet

  // The browser's own API could read a sealed result off the screen.
  only site/src/presses/press may use browser.Page

ui site/
