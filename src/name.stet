// The name of a trade, an item or some figures.
import unicode

// Two names are the same if their keys are, which leave out differences in case and spacing.
pub data Name { text: Text, key: Text }

// Returns none if it's blank. The line that it's from already has one space between its words.
pub fn Name.read(written: Str) -> Name? {
  text = written.trim()
  if text.is_empty() { return none }

  Name { text, key: unicode.name_key(text) }
}
