// The code that an instructor reads out, so that their class can join a session.

// These can't be mistaken for each other, as 0 and O can. Eight of them are too many to guess.
const alphabet = "23456789ABCDEFGHJKMNPQRSTVWXYZ"
const length = 8

pub fn random_code() -> Text {
  var code = ""
  for _ in 0..length { code.push_char(Char(alphabet[Random.below(alphabet.size)])) }
  code
}

// A code is shown in two halves, which is easier to read out.
pub fn for_display(code: Str) -> Text { "{code[..length / 2]}-{code[length / 2..]}" }

// Spaces, hyphens and small letters make no difference.
pub fn from_typed(typed: Str) -> Text {
  typed.trim().replace("-", "").replace(" ", "").upper_ascii()
}
