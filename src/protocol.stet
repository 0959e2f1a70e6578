// Reads the lines that players type.
import ./bunch { BunchSize, Ripeness, Tag }
import ./layout { Field, Route }
import ./moves { Move }
import ./shed { Gate }

const max_name_size = 16

pub type Request =
  | look
  | forecast
  | tally
  | hear_news(Bool)
  | help
  | quit
  | play(List<Move>)
  | rehearse(List<Move>)

// The rest of the crew sees a name, so it can't hold anything that would pass for other text.
pub fn parse_name(line: [u8]) -> Text? {
  name = try line.trim().utf8()
  is_plain = name.bytes.all(byte => byte.is_letter() or byte.is_digit())
  if is_plain and 1 <= name.size <= max_name_size { name } else { none }
}

expect parse_name(" Ann2 ") == "Ann2"
expect parse_name(each("", "two words", "a\rb", "é", "abcdefghijklmnopq")) is none

pub fn parse(line: [u8]) -> Request? {
  text = (try line.utf8()).lower_ascii()
  match text.words().list() {
    [] | ["look"] | ["l"] => :look
    ["forecast"] | ["f"] => :forecast
    ["tally"] => :tally
    ["news", "on"] => :hear_news(true)
    ["news", "off"] => :hear_news(false)
    ["help"] | ["?"] => :help
    ["quit"] => :quit
    ["try", ..] => :rehearse(try parse_moves(text.trim().trim_prefix("try")))
    else => :play(try parse_moves(text))
  }
}

fn parse_moves(text: Str) -> List<Move>? {
  var line = List<Move>()
  for phrase in text.split(';') { line.append(try parse_phrase(phrase)) }
  if line.is_empty() { none } else { line }
}

// A haul that names a line sets the switch first.
fn parse_phrase(phrase: Str) -> List<Move>? {
  match phrase.words().list() {
    [] => []
    ["set", name] if Field.from_name(name) is some(field) => [:set_field(field)]
    ["set", name] => [:set_route(try Route.from_name(name))]
    ["couple", one, other] => [:couple(try parse_tag(one), try parse_tag(other))]
    ["uncouple", word] => {
      tag = try parse_tag(word)
      [:couple(tag, tag)]
    }
    ["feed"] => [:feed]
    ["push"] => [:push]
    ["pull"] => [:pull]
    ["feed", name] => [:set_field(try Field.from_name(name)), :feed]
    ["push", name] => [:set_route(try Route.from_name(name)), :push]
    ["pull", name] => [:set_route(try Route.from_name(name)), :pull]
    ["fetch", word] => [:fetch(try parse_tag(word))]
    ["decline", word] => [:decline(try Size.of(try word.parse_digits(10)))]
    ["gate", name] => [:set_gate(try Gate.from_name(name))]
    else => none
  }
}

fn parse_tag(word: Str) -> Tag? { Tag.of(try without_letters(word).parse_digits(10)) }

// A tag may be typed as the map shows it. The letters are dropped unchecked, since the bunch may
// have ripened since the player looked.
fn without_letters(word: Str) -> Str {
  for size in BunchSize.all {
    for ripeness in [Ripeness.green, :turning, :ripe] {
      letters = "{size.letter}{ripeness.letter}".lower_ascii()
      if word.strip_suffix(letters) is some(digits) { return digits }
    }
  }

  word
}

expect parse("couple 03 99; uncouple 7") == :play([:couple(3, 99), :couple(7, 7)])
expect parse(each("couple 1", "couple 0 1", "couple 1 100", "uncouple -1", "uncouple x")) is none
expect parse("set west;feed ; PUSH B;") == :play([:set_field(:west), :feed, :set_route(:b), :push])
expect parse(each(";", "set", "set d", "feed a", "push east", "push a b", "feed; look")) is none

expect parse("couple 04Mt 2LT; uncouple 99sg") == :play([:couple(4, 2), :couple(99, 99)])
expect parse("uncouple 07{each("S", "M", "L")}{each("g", "t", "r")}") == :play([:couple(7, 7)])
expect parse("uncouple {each("02L", "02t", "02Lx", "02Xt", "02tL", "02LtLt", "02 Lt")}") is none
expect parse("uncouple {each("Lt", "Lt02", "00Lt", "100Lt", "2é", "éLt")}") is none

expect parse(each("fetch 2", "fetch 02Sr", "FETCH 2lt")) == :play([:fetch(2)])
expect parse(each("fetch", "fetch 0", "fetch 100", "fetch east", "fetch 1 2")) is none
expect parse(each("fetch 02L", "fetch 02Lx")) is none

expect parse("decline 5; DECLINE 150") == :play([:decline(5), :decline(150)])
expect parse(each("decline", "decline x", "decline -1", "decline 4 5", "decline 2Lt")) is none

expect parse("gate shut; Gate OPEN") == :play([:set_gate(:shut), :set_gate(:open)])
expect parse(each("gate", "gate up", "gate shut open")) is none

expect parse(" try feed; push") == :rehearse([:feed, :push])
expect parse(each("try", "try try feed", "try look")) is none
