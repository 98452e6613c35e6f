// When two dryers, two steps or two accounts count as having the same name.
import unicode

// A page draws a run of spaces as one, so names that differ only in those can't be told apart.
pub fn are_alike(name: Str, other: Str) -> Bool { key_of(name) == key_of(other) }

fn key_of(name: Str) -> Text { unicode.name_key(unicode.words(name).join(" ")) }

expect are_alike("Lyo 1", " lyo  1") and not are_alike("Lyo 1 2", "Lyo 12")
