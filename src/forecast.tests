import ./arrivals { Arrivals, Pick }
import ./yard { Yard }

test "a bunch beside a ripe one is forecast to spoil sooner than one that's alone" {
  var yard = Yard.new()
  pick = Arrivals { pick: Pick { field: :east, size: :small, age: 0 } }
  _ = yard.pass_hour(pick)
  for _ in 0..23 { _ = yard.pass_hour(Arrivals {}) }
  for _ in 0..2 { _ = yard.pass_hour(pick) }
  for _ in 0..3 { _ = yard.play(:feed) }
  _ = yard.play(:couple(1, 2))
  _ = yard.play(:push)

  // The ripe one has 11 hours left, in which its neighbor goes from 2 to 24.
  expect outlooks(Game { seed: 1, yard }).map(it => (it.line, it.bunch.tag(), it.hours.size - 1))
    == [(:main, 3, 36), (:spur_a, 2, 23), (:spur_a, 1, 11)]
}
