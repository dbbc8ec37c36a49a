// What a painted street may be called. The sign painter has strokes for all of these.

pub const longest = 24

pub type Name = Text
  where 1 <= it.size <= longest and it.bytes.all(is_plain) and it.bytes.any(is_ink)

fn is_plain(byte: u8) -> Bool { byte is 'a'..='z' | 'A'..='Z' | '0'..='9' | ' ' | '\'' }

fn is_ink(byte: u8) -> Bool { byte != ' ' }

// Why this can't be a name, or none if it can.
pub fn objection(text: Str) -> Text? {
  claim (result is none) == (Name.of(text) is not none)

  if text.is_empty() { return "A name can't be empty." }
  if not text.bytes.all(is_plain) {
    return "A name can have only plain letters, digits, spaces and apostrophes."
  }

  if not text.bytes.any(is_ink) { return "A name can't be all spaces." }
  if text.size > longest { return "A name can have at most {longest} characters." }
  none
}

test objection {
  "Ma's Yard 2"  => none
  "W".repeat(24) => none
  "W".repeat(25) => "A name can have at most 24 characters."
  ""             => "A name can't be empty."
  "   "          => "A name can't be all spaces."
  "<b>"          => "A name can have only plain letters, digits, spaces and apostrophes."
  "Café"         => "A name can have only plain letters, digits, spaces and apostrophes."
}
