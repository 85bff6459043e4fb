// The name of a site, a place on the roads, a crew or an aftershock. It can go in a path as it is.
pub type Name = Text where is_name(it), "must be 1 to 64 letters, digits, dashes or underscores"

fn is_name(text: Str) -> Bool {
  1 <= text.size <= 64 and text.bytes.all(c => c.is_letter() or c.is_digit() or c is '-' | '_')
}
