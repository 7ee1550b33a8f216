// The texts that identify and label things.

// An id that the chain chooses, for a restaurant, an item, a group or a piece of equipment. Each
// has only one spelling, so "Fryer" can't be mistaken for a second kind of fryer.
pub type Id = Text where is_id(it), "must be 1 to 64 lower-case letters, digits, - or _"

pub type Name = Text where not it.is_blank() and it.char_count() <= 80, "must be 1 to 80 characters"

fn is_id(text: Str) -> Bool {
  1 <= text.size <= 64 and text.bytes.all(byte => byte is 'a'..='z' | '0'..='9' | '-' | '_')
}

test is_id {
  "fryer_2-b"    => true
  "a".repeat(64) => true
  "a".repeat(65) => false
  ""             => false
  "Fryer"        => false
  "ice cream"    => false
}
