// When two names are the same. This one rule serves for people and for a song's parts.
import unicode

// Names have the same key if they differ only in case, in spaces at either end, in how many spaces
// come in a row, or in how an accented letter was typed.
pub fn key(name: Str) -> Text { unicode.words(unicode.name_key(name)).join(" ") }
