import error
import json

// The name of a site, a place on the roads, a crew or an aftershock. It can go in a path as it is.
pub type Name = Text where is_name(it), "must be 1 to 64 letters, digits, dashes or underscores"

fn is_name(text: Str) -> Bool {
  1 <= text.size <= 64 and text.bytes.all(c => c.is_letter() or c.is_digit() or c is '-' | '_')
}

// For a name that a PUT gives in its path, where a `Name` that doesn't fit would get 404. It's read
// as it would be from a body, so that a refusal has the type's own message.
pub fn checked(field: Str, text: Str) -> Name {
  json.decode<Name>(json.quote(text)) catch e {
    refusal = error.new_with_cause(400, e.reason_as_sentence(), :invalid)
    fail error.with_log_tag(error.with_field(refusal, field), "unfit")
  }
}

expect is_name("Ridge_2-b") and is_name("a".repeat(64))
expect not ["", "a b", "a/b", "é"].any(text => is_name(text)) and not is_name("a".repeat(65))
