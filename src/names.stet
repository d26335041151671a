// The names that people choose. Each has one spelling, and can go in a URL as it is.

const name_bytes = ascii_set("abcdefghijklmnopqrstuvwxyz0123456789-")

fn is_name(text: Str) -> Bool {
  1 <= text.size <= 40 and text.bytes.all(byte => name_bytes.has(byte))
}

pub type Name = Text where is_name(it), "must be 1 to 40 lower-case letters, digits or hyphens"

// A bundle's name begins with its ministry's, so no other ministry can answer a reference to it.
pub fn of_bundle(ministry: Str, name: Str) -> Text { "{ministry}/{name}" }

fn is_bundle_name(text: Str) -> Bool {
  (ministry, rest) = text.cut('/')
  is_name(ministry) and rest is some(name) and is_name(name)
}

pub type BundleName = Text
  where is_bundle_name(it), "must be a ministry and a name, as in health/births"

pub type References = List<BundleName> where it.size <= 1_000, "can have 1000 names at most"

// Neither the order of references nor a repeat means anything.
pub fn as_set(references: References) -> List<Text> {
  // A reference that was lost here could make a service look recoverable.
  claim every name in references { result.has(name) }
  claim every kept in result {
    any name in references { name == kept }
  }

  var sorted: List<Text> = references.map(name => Text(name)).sorted()
  sorted.dedup()
  sorted
}

expect is_bundle_name("health/births")
expect not is_bundle_name(each("health", "health/", "/births", "health/births/1990"))
expect is_name("land-titles-2027") and is_name("a".repeat(40))
expect not is_name(each("", "Health", "a b", "a/b", "..", "a".repeat(41)))
