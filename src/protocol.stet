// Reads the lines that players type.

const max_name_size = 16

pub type Request = look | tally | quit

// The rest of the crew sees a name, so it can't hold anything that would pass for other text.
pub fn parse_name(line: [u8]) -> Text? {
  name = try line.trim().utf8()
  is_plain = name.bytes.all(byte => byte.is_letter() or byte.is_digit())
  if is_plain and 1 <= name.size <= max_name_size { name } else { none }
}

expect parse_name(" Ann2 ") == "Ann2"
expect parse_name(each("", "two words", "a\rb", "é", "abcdefghijklmnopq")) is none

pub fn parse(line: [u8]) -> Request? {
  text = (try line.utf8()).lower_ascii()
  match text.words().list() {
    [] | ["look"] | ["l"] => :look
    ["tally"] => :tally
    ["quit"] => :quit
    else => none
  }
}
