// A hotel's code is its address and its invitation, so it has to be easy to read out and hard to
// guess.

// This leaves out the characters that look like others, such as O and 0.
const alphabet = "23456789ABCDEFGHJKLMNPQRSTUVWXYZ"
pub const length = 10

// The alphabet's size divides 256, so random bytes favor no character.
pub fn from_bytes(bytes: [u8]) -> Text {
  var code = ""
  for byte in bytes { code.push_char(Char(alphabet[Int(byte) % alphabet.size])) }
  code
}

expect from_bytes([0, 8, 31, 32, 255]) == "2AZ2Z"
