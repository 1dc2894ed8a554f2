// Names the hidden files that an interrupted save may leave, and that a later one would remove.
//
// Stet's library doesn't export these names, so a test in main.tests kills real saves to check
// them.
import fnv

const max_stem_size = 222

// A save of `name` tries its hidden names in turn, from number 1 on, until one isn't in use.
pub fn hidden_name(name: [u8], number: Int) -> List<u8> {
  suffix: Text = if number == 1 { "" } else { "-{number}" }
  concat([".", stem(name), ".{fnv.hash_64(name.lower_ascii()).hex(16)}{suffix}.saving~"])
}

// A long name is cut short, but not in the middle of a UTF-8 character.
fn stem(name: [u8]) -> [u8] {
  if name.size <= max_stem_size { return name }
  var size = max_stem_size
  while size > max_stem_size - 3 and name[size] is 0x80..=0xbf { size -= 1 }
  name[..size]
}

expect hidden_name("fixed", 1) == ".fixed.bcd5c37fb60a29b9.saving~".bytes
expect hidden_name("Fixed", 2) == ".Fixed.bcd5c37fb60a29b9-2.saving~".bytes
