import error

// The name of a site, a place on the roads, a crew or an aftershock. It can go in a path as it is.
pub type Name = Text where is_name(it), "must be 1 to 64 letters, digits, dashes or underscores"

fn is_name(text: Str) -> Bool {
  1 <= text.size <= 64 and text.bytes.all(c => c.is_letter() or c.is_digit() or c is '-' | '_')
}

// For a name that a PUT gives in its path, where a `Name` that doesn't fit would get 404.
pub fn checked(field: Str, text: Str) -> Name {
  error.check_field(field, Name.of(text), "must be 1 to 64 letters, digits, dashes or underscores")
}

expect is_name("Ridge_2-b") and is_name("a".repeat(64))
expect not ["", "a b", "a/b", "é"].any(text => is_name(text)) and not is_name("a".repeat(65))
