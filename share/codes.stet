// A hotel's code is its address and its invitation, so it has to be easy to read out and hard to
// guess.

// This leaves out the characters that look like others, such as O and 0.
const alphabet = "23456789ABCDEFGHJKLMNPQRSTUVWXYZ"
pub const length = 10

// The alphabet's size divides 256, so random bytes favor no character.
pub fn from_bytes(bytes: [u8]) -> Text {
  var code = ""
  for byte in bytes { code.push_char(Char(alphabet[Int(byte) % alphabet.size])) }
  code
}

expect from_bytes([0, 8, 31, 32, 255]) == "2AZ2Z"

pub fn spaced(code: Str) -> Text {
  code.bytes.chunks(5).map(group => group.utf8_lossy()).join(" ")
}

pub fn is_code(text: Str) -> Bool {
  text.size == length and text.bytes.all(byte => alphabet.has(byte))
}

// Forgives spaces, hyphens and small letters.
pub fn from_typed(typed: Str) -> Text? {
  code = typed.replace(" ", "").replace("-", "").upper_ascii()
  if is_code(code) { code } else { none }
}

expect spaced("ABCDE23456") == "ABCDE 23456"
expect from_typed(each("ABCDE 23456", " abcde-23456")) == "ABCDE23456"
expect from_typed(each("", "ABCDE2345", "ABCDE234567", "../account")) is none
