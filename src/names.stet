// Compares names that people type.

must only panic explicitly

import text_search
import unicode

// Accents have to go along with case, since Greek capitals drop them, and Turkish ones keep the dot
// of an i.
pub fn plain_spelling(name: Str) -> Text { text_search.fold(unicode.name_key(name)) }
