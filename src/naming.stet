// The names of people, units and places, which a reader has to tell apart by eye.
import calls
import unicode
import server/account { is_visible_name }

// Returns the name as it's saved, with one space between its words.
pub fn tidy(typed: Str) -> Text {
  name = unicode.words(typed).join(" ")
  if not is_visible_name(name) {
    fail calls.invalid("That name has an invisible character. Type it again.")
  }

  name
}

// Returns the first of `taken` that differs from `name` only in case, in spacing or in characters
// that can't be seen.
pub fn namesake(name: Str, taken: [Text]) -> Text? {
  taken.first_where(other => key_of(other) == key_of(name))
}

// Whether `name`, which is one of `all`, can be told from the rest. An invisible character rules
// that out, since some of them reorder the letters.
pub fn is_distinct(name: Str, all: [Text]) -> Bool {
  is_visible_name(name) and all.count(other => key_of(other) == key_of(name)) == 1
}

fn key_of(name: Str) -> Text {
  seen = unicode.split_where(name, unicode.is_default_ignorable).join("")
  unicode.name_key(unicode.words(seen).join(" "))
}
