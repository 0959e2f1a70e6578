// The plantation's cables. Two field lines feed the main line, which runs past three spurs to the
// shed.

pub table Line | title: Str | capacity: Size {
  east         | "east"     | 5
  west         | "west"     | 5
  main         | "main"     | 5
  spur_a       | "spur a"   | 4
  spur_b       | "spur b"   | 3
  spur_c       | "spur c"   | 2
}

// Where pickers hang bunches.
pub table Field | line: Line {
  east          | :east
  west          | :west
}

// Where the main line can lead.
pub table Route | spur: Line? {
  a             | :spur_a
  b             | :spur_b
  c             | :spur_c
  shed          | none
}

// How a switch has to be set to reach this line, if it leads there at all.
pub fn Line.field(self) -> Field? { Field.all.first_where(field => field.line == self) }

pub fn Line.route(self) -> Route? { Route.all.first_where(route => route.spur == self) }

pub fn Route.title(self) -> Str { @spur?.title else "the shed" }
