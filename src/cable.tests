fn cable_of(ages: [Size]) -> Cable {
  bunches = List.filled_by(ages.size, serial => Bunch { serial, size: :small, age: ages[serial] })
  Cable { capacity: bunches.size, bunches }
}

fn ages_after_an_hour(ages: [Size]) -> List<Size> {
  var cable = cable_of(ages)
  _ = cable.pass_hour()
  cable.bunches.map(bunch => bunch.age)
}

test "a ripe bunch hastens those next to it, and no others" {
  expect ages_after_an_hour([0, 0, 24, 0, 0]) == [1, 2, 25, 2, 1]
  expect ages_after_an_hour([24, 0, 24]) == [25, 3, 25]
  expect ages_after_an_hour([24, 24]) == [26, 26]
  expect ages_after_an_hour([]) == []
}

test "a bunch that ripens in this hour hastens nothing until the next" {
  expect ages_after_an_hour([0, 23, 0]) == [1, 24, 1]
}

test "a bunch still hastens its neighbors in the hour that it spoils" {
  expect ages_after_an_hour([0, 35, 5]) == [2, 7]
}

test "a train parts where a bunch spoils" {
  var cable = cable_of([0, 0, 35, 0])
  cable.couple(0, 3)
  _ = cable.pass_hour()
  expect (cable.left_train_size(), cable.right_train_size()) == (2, 1)
}
