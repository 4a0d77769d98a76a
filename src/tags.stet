// The names that the studio chooses for its people and things.

// A tag has only one spelling, so "Fox-1" and "fox-1 " can't pass for a second "fox-1".
pub type Tag = Text
  where is_tag(it), "must be 1 to 40 lower-case letters, digits, hyphens or underscores"

fn is_tag(text: Str) -> Bool {
  1 <= text.size <= 40 and text.bytes.all(byte => byte is 'a'..='z' | '0'..='9' | '-' | '_')
}

expect ["a", "fox-1", "left_arm", "x".repeat(40)].all(text => is_tag(text))
expect not ["", "Fox-1", "fox-1 ", "a/b", "..", "é", "x".repeat(41)].any(text => is_tag(text))
