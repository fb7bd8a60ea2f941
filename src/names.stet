// Compares names that people type.

must only panic explicitly

import text_search
import unicode

pub fn plain_spelling(name: Str) -> Text {
  // Invisible characters go first, or a space beside one wouldn't count as being at the end.
  visible = Text.from_chars(name.char_list().filter(c => not unicode.is_default_ignorable(c)))

  // Accents have to go along with case, since Greek capitals drop them, and Turkish ones keep the
  // dot of an i.
  folded = text_search.fold(unicode.name_key(visible))

  // Unicode folds the Armenian "և" to match the older capitals "ԵՒ", but the usual ones are "ԵՎ".
  folded.replace("եւ", "եվ")
}
