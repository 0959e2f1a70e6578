import ./layout { Field }

fn Yard.pick(edit self, field: Field) {
  @pass_hour(Arrivals { pick: Pick { field, size: :small, age: 0 } })
}

fn Yard.tags(self, line: Line) -> List<Int> { @bunches(line).map(bunch => Int(bunch.tag())) }

test "pickers hang each bunch behind the last, and wait while their line is full" {
  var yard = Yard.new()
  for _ in 0..7 { yard.pick(:east) }
  yard.pick(:west)

  expect yard.tags(:east) == [5, 4, 3, 2, 1]
  expect yard.tags(:west) == [6]
  expect yard.picked == 6
}

test "a bunch that's left alone spoils after 36 hours, and is counted" {
  var yard = Yard.new()
  yard.pick(:east)
  for _ in 0..35 { yard.pass_hour(Arrivals {}) }
  expect (yard.hanging(), yard.spoiled) == (1, 0)

  yard.pass_hour(Arrivals {})
  expect (yard.hanging(), yard.spoiled) == (0, 1)
}
