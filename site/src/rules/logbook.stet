// The schemes that have been saved against one history. Each was a look at the sealed records, and
// a look can't be taken back, so entries are only ever added.
import json { Json }
import ./priority { Priority }
import ./scheme { Scheme }

pub data Entry { name: Text, scheme: Scheme, priority: Priority }

pub type Logbook { pub readonly history_number: Int, pub readonly entries: List<Entry> }
  claim every method {
    @entries.size >= (old @entries).size
      and @entries[..(old @entries).size] == old @entries
      and @history_number == old @history_number
  }

pub Logbook is Json

pub fn Logbook.new(history_number: Int) -> Logbook {
  claim result.entries.is_empty() and result.history_number == history_number

  Logbook { history_number, entries: [] }
}

pub fn Logbook.find(self, scheme: Scheme) -> Size? {
  @entries.find_where(entry => entry.scheme == scheme)
}

// A position alone doesn't name a look, since the next history's logbook uses it again.
pub data Look { history_number: Int, position: Size, entry: Entry }

pub fn Logbook.look_at(self, position: Size) -> Look? {
  Look { history_number: @history_number, position, entry: try @entries.get(position) }
}

pub fn Logbook.has(self, look: Look) -> Bool { @look_at(look.position) == look }

// Returns the scheme's position. Saving one again shows nothing new, so it isn't another look.
pub fn Logbook.save(edit self, entry: Entry) -> Size {
  spec is_new = (old @entries).all(other => other.scheme != entry.scheme)
  claim @entries == if is_new { old @entries + [entry] } else { old @entries }
  claim @entries[result].scheme == entry.scheme and @history_number == old @history_number
  claim every look: Look {
    if (old self).has(look) { @has(look) }
  }

  if @find(entry.scheme) is some(position) { return position }
  @entries.push(entry)
  @entries.size - 1
}
