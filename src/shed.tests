const small_green = Kind { size: :small, ripeness: :green }

fn Shed.open_order(edit self, wanted: List<Kind>, stay: Size) {
  expect @admit(Order { wanted, stay }) is not none
}

test "a truck waits for its hours, and then its order is missed" {
  var shed = Shed.new()
  shed.open_order([small_green], stay: 2)
  expect shed.pass_hour() == []
  expect shed.pass_hour().map(truck => truck.number) == [1]
  expect shed.trucks == [] and shed.missed == 1
}

test "a fourth truck finds no dock" {
  var shed = Shed.new()
  for _ in 0..3 { shed.open_order([small_green], stay: 2) }
  expect shed.admit(Order { wanted: [small_green], stay: 2 }) is none
  expect shed.orders == 3
}
