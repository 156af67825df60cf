// When two seasons, machines or ticket numbers are the same: if they differ only in ASCII capitals,
// or the ASCII spaces around them. The rules and the claims say this in their own words, so that
// they'd notice a slip here.

// For a map or an index, where the same names need the same key.
pub fn key_of(name: Str) -> Text { name.trim().lower_ascii() }

// This compares the two keys without building them.
pub fn is_same(a: Str, b: Str) -> Bool {
  claim result == (key_of(a) == key_of(b))

  a.trim().equals_no_case_ascii(b.trim())
}
