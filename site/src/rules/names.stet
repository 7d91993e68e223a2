// People type the same place in different ways, so names are never compared as they're spelled.
import text_search
import unicode

// Ignores case, accents and the spaces at either end.
pub fn same_name(first: Str, second: Str) -> Bool { name_key(first) == name_key(second) }

fn name_key(name: Str) -> Text { text_search.fold(unicode.trim(name)) }

pub fn is_named(name: Str) -> Bool { not unicode.trim(name).is_empty() }

expect same_name("Ynys Môn", " ynys mon ")
expect not same_name("Bath", "Baths")
expect is_named("Bath") and not is_named(" \u{a0}")
