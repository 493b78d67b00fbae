// What operators enter about the airport.

pub const max_kiosks = 2_000

// The id of an area. It's safe to put in a path as it is.
pub type Name = Text
  where is_name(it),
    "must be 1 to 64 letters, digits or any of - _ . : and begin with a letter or a digit"

fn is_name(text: Str) -> Bool {
  first = text.get(0) else return false
  text.size <= 64
    and (first.is_letter() or first.is_digit())
    and text.bytes.all(byte => byte.is_letter() or byte.is_digit() or "-_.:".has(byte))
}

// How many kiosks have to stay in use.
pub type Minimum = Int where 0 <= it <= max_kiosks

pub data Area { minimum: Minimum }

expect ["A", "t2-north", "0a:1F"].all(is_name)
expect not ["", "..", "a/b", "a b", "é"].any(is_name)
expect is_name("a".repeat(64)) and not is_name("a".repeat(65))
