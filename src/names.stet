// The names that people choose. Each has one spelling, and can go in a URL as it is.

const name_bytes = ascii_set("abcdefghijklmnopqrstuvwxyz0123456789-")

fn is_name(text: Str) -> Bool {
  1 <= text.size <= 40 and text.bytes.all(byte => name_bytes.has(byte))
}

pub type Name = Text where is_name(it), "must be 1 to 40 lower-case letters, digits or hyphens"

expect is_name("land-titles-2027") and is_name("a".repeat(40))
expect not is_name(each("", "Health", "a b", "a/b", "..", "a".repeat(41)))
