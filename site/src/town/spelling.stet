// How names are compared, whether they're streets', curbs' or sweepers'.
import unicode

// Names that differ only in capitals, or in how many spaces part their words, have the same key.
pub fn name_key(name: Str) -> Text { unicode.name_key(unicode.words(name).join(" ")) }
