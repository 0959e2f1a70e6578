// A bunch of bananas, and how ripe it is.

// The letters are how the map shows them.
pub table BunchSize | letter: Str {
  small             | "S"
  medium            | "M"
  large             | "L"
}

pub table Ripeness | letter: Str {
  green            | "g"
  turning          | "t"
  ripe             | "r"
  spoiled          | "x"
}

// This is all that an order asks of a bunch.
pub data Kind { size: BunchSize, ripeness: Ripeness }

// Players call a bunch by its tag. Tags are reused, but at most one bunch is picked in an hour, so
// a bunch is long gone before its tag comes round again.
pub const max_tag = 99
pub type Tag = Int where 1 <= it <= max_tag

pub data Bunch {
  serial: Size,  // how many bunches were picked before this one
  size: BunchSize,
  age: Size,

  // The serial of the bunch on its right, if they were coupled. Serials aren't reused, so this
  // needn't be cleared when that bunch is gone.
  coupled_to: Size? = none,
}

pub table ripeness_at(age: Size) -> Ripeness {
  0..=11  => :green
  12..=23 => :turning
  24..=35 => :ripe
  else    => :spoiled
}

pub fn Bunch.ripeness(self) -> Ripeness { ripeness_at(@age) }

pub fn Bunch.kind(self) -> Kind {
  // The shed's claims rest on this: each stage of ripeness is twelve of age.
  claim result.size == @size and Int(result.ripeness) == min(@age / 12, 3)

  Kind { size: @size, ripeness: @ripeness() }
}

pub fn Bunch.is_ripe(self) -> Bool { @ripeness() is :ripe }

pub fn Bunch.is_spoiled(self) -> Bool { @ripeness() is :spoiled }

pub fn Bunch.tag(self) -> Tag { @serial % max_tag + 1 }

expect Bunch { serial: each(0, 99, 198), size: :small, age: 0 }.tag() == 1
expect Bunch { serial: 98, size: :small, age: 0 }.tag() == 99
