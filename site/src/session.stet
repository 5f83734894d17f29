// What a tab keeps over a reload. Each has its own, so two schemes can be tuned side by side. This
// is a file of its own so that package.stet can keep storage, and so the logbook, from desk.stet.
import storage
import ./rules/places { Places }
import ./rules/priority { Priority }
import ./rules/scheme { Scheme, today }

live stored_draft = storage.slot("draft", today, area: :session, shows_notice: false)

live stored_priority =
  storage.slot("priority", Priority.balanced, area: :session, shows_notice: false)

live stored_limit = storage.slot<Places?>("places", none, area: :session, shows_notice: false)

pub live draft = @stored_draft.value
pub live priority = @stored_priority.value
pub live limit = @stored_limit.value

pub fn set_draft(scheme: Scheme) { @stored_draft.set(scheme) }

pub fn set_priority(chosen: Priority) { @stored_priority.set(chosen) }

pub fn set_limit(wanted: Places?) { @stored_limit.set(wanted) }
