// What the places and the allowances share in how they're typed.
import unicode

// Whatever reads an entry fails with this if it can't take it.
pub data Refused {}

// It's none for a blank. A pasted number may have a printer's minus sign.
pub fn whole_number(entry: Str) -> Int? {
  text = unicode.trim(entry).replace("−", "-")
  if text.is_empty() { return none }
  some(text.to_int() else fail Refused {})
}
