// One stretch of cable. Its bunches are listed as the map draws them, from left to right, and they
// can only get on or off at an end.
import server/store
import ./bunch { Bunch }

pub type Cable { pub readonly capacity: Size, pub readonly bunches: List<Bunch> = [] }
  claim @bunches.size <= @capacity

pub Cable is store.Row

pub fn Cable.new(capacity: Size) -> Cable { Cable { capacity } }

pub fn Cable.room(self) -> Size { @capacity - @bunches.size }

pub fn Cable.add_left(edit self, train: [Bunch]) {
  require train.size <= @room()
  claim @bunches == train + old @bunches

  @bunches = train + @bunches
}

pub fn Cable.add_right(edit self, train: [Bunch]) {
  require train.size <= @room()
  claim @bunches == old @bunches + train

  @bunches.extend(train)
}

pub fn Cable.take_left(edit self, count: Size) -> List<Bunch> {
  require count <= @bunches.size
  claim result.size == count and result + @bunches == old @bunches

  train = copy @bunches[..count]
  @bunches.remove_range(0, count)
  train
}

pub fn Cable.take_right(edit self, count: Size) -> List<Bunch> {
  require count <= @bunches.size
  claim result.size == count and @bunches + result == old @bunches

  @bunches.split_off(@bunches.size - count)
}

// ## Trains

pub spec fn is_linked(bunches: [Bunch], at: Int) -> Bool {
  0 <= at and at + 1 < bunches.size and bunches[at].coupled_to == bunches[at + 1].serial
}

// How many bunches are in the train at the left end.
pub spec fn left_train(bunches: [Bunch]) -> Int {
  claim min(1, bunches.size) <= result <= bunches.size and not is_linked(bunches, result - 1)
  claim every at in 0..result - 1 { is_linked(bunches, at) }

  if is_linked(bunches, 0) { 1 + left_train(bunches[1..]) } else { min(1, bunches.size) }
}

pub spec fn right_train(bunches: [Bunch]) -> Int {
  claim min(1, bunches.size) <= result <= bunches.size
  claim not is_linked(bunches, bunches.size - result - 1)
  claim every at in bunches.size - result..bunches.size - 1 { is_linked(bunches, at) }

  last = bunches.size - 1
  if is_linked(bunches, last - 1) { 1 + right_train(bunches[..last]) } else { min(1, bunches.size) }
}

// How many bunches are in the train that has the one at this position.
pub spec fn train_at(bunches: [Bunch], at: Int) -> Int {
  if not 0 <= at < bunches.size { return 0 }
  right_train(bunches[..at + 1]) + left_train(bunches[at..]) - 1
}

// Whether the bunch at this position is coupled to the one on its right.
pub fn Cable.is_coupled(self, at: Int) -> Bool {
  claim result == is_linked(@bunches, at)

  0 <= at < @bunches.size - 1 and @bunches[at].coupled_to == @bunches[at + 1].serial
}

// Makes one train of the bunches from `first` through `last`, and uncouples it at both ends.
pub fn Cable.couple(edit self, first: Size, last: Size) {
  require first <= last < @bunches.size
  claim @bunches.size == old @bunches.size
  claim every at, was in old @bunches {
    @bunches[at] == Bunch { ..was, coupled_to: @bunches[at].coupled_to }
  }

  claim every at in first..last { @is_coupled(at) }
  claim not @is_coupled(first - 1) and not @is_coupled(last)

  @bunches = List.filled_by(@bunches.size, at => {
    bunch = @bunches[at]
    if first <= at < last {
      return Bunch { ..bunch, coupled_to: @bunches[at + 1].serial }
    }

    if at == first - 1 or at == last { Bunch { ..bunch, coupled_to: none } } else { bunch }
  })
}

// A bunch that's coupled to nothing is a train of one.
pub fn Cable.left_train_size(self) -> Size {
  require not @bunches.is_empty()
  claim 1 <= result <= @bunches.size and not @is_coupled(result - 1)
  claim every at in 0..result - 1 { @is_coupled(at) }
  claim result == left_train(@bunches)

  var size = 1
  while @is_coupled(size - 1) { size += 1 }
  size
}

pub fn Cable.right_train_size(self) -> Size {
  require not @bunches.is_empty()
  claim 1 <= result <= @bunches.size and not @is_coupled(@bunches.size - result - 1)
  claim every at in @bunches.size - result..@bunches.size - 1 { @is_coupled(at) }
  claim result == right_train(@bunches)

  var first = @bunches.size - 1
  while @is_coupled(first - 1) { first -= 1 }
  @bunches.size - first
}

pub fn Cable.train_size_at(self, at: Size) -> Size {
  require at < @bunches.size
  claim result == train_at(@bunches, at)

  var first = at, last = at
  while @is_coupled(first - 1) { first -= 1 }
  while @is_coupled(last) { last += 1 }
  last - first + 1
}

// ## Ripening

// The age that the bunch at this position will have in an hour.
spec fn next_age(bunches: [Bunch], at: Int) -> Int {
  (bunches.get(at)?.age else 0) + 1 + ripe_at(bunches, at - 1) + ripe_at(bunches, at + 1)
}

// This is 1 if there's a ripe bunch at that position, and otherwise 0.
spec fn ripe_at(bunches: [Bunch], at: Int) -> Int {
  if 0 <= at < bunches.size and 24 <= bunches[at].age < 36 { 1 } else { 0 }
}

// The bunches that won't have spoiled in an hour, in the order that they hang now. Each has the age
// that it will have then, and is otherwise the same.
pub spec fn lasting(bunches: [Bunch]) -> [Bunch] { lasting_among(bunches, bunches.size) }

// The same, of just the first `count`.
spec fn lasting_among(bunches: [Bunch], count: Int) -> [Bunch] {
  claim every bunch in result {
    bunch.age < 36 and any was in bunches { was.serial == bunch.serial and was.age < bunch.age }
  }

  claim every serial: Int {
    result.count(bunch => bunch.serial == serial)
      <= bunches[..count.clamp(0, bunches.size)].count(bunch => bunch.serial == serial)
  }

  if not 0 < count <= bunches.size { return [] }
  earlier = lasting_among(bunches, count - 1)
  age = next_age(bunches, count - 1)
  if age < 36 { earlier + [Bunch { ..bunches[count - 1], age }] } else { earlier }
}

// Returns the bunches that spoiled.
pub fn Cable.pass_hour(edit self) -> List<Bunch> {
  claim @bunches == lasting(old @bunches)
  claim @bunches.size + result.size == old @bunches.size

  @ripen()
  proof unspoiled_are_lasting(old @bunches, @bunches, @bunches.size)
  @cut_down_spoiled()
}

proof fn unspoiled_are_lasting(was: [Bunch], aged: [Bunch], count: Int) {
  require 0 <= count <= aged.size and aged.size == was.size
  require every at, bunch in aged {
    bunch == Bunch { ..was[at], age: bunch.age } and bunch.age == next_age(was, at)
  }

  claim aged[..count].filter(bunch => bunch.age < 36) == lasting_among(was, count)

  if count > 0 { unspoiled_are_lasting(was, aged, count - 1) }
}

// Ages every bunch by an hour, and by one more for each neighbor that was ripe as the hour began.
fn Cable.ripen(edit self) {
  claim @bunches.size == old @bunches.size
  claim every at, was in old @bunches {
    @bunches[at] == Bunch { ..was, age: @bunches[at].age }
      and @bunches[at].age == next_age(old @bunches, at)
  }

  @bunches = List.filled_by(@bunches.size, at => {
    bunch = @bunches[at]
    Bunch { ..bunch, age: bunch.age + 1 + ripe_neighbors(@bunches, at) }
  })
}

fn ripe_neighbors(bunches: [Bunch], at: Size) -> Size {
  [at - 1, at + 1].count(beside => bunches.get(beside) is some(bunch) and bunch.is_ripe())
}

// Removes the spoiled bunches and returns them. The rest close up.
fn Cable.cut_down_spoiled(edit self) -> List<Bunch> {
  claim @bunches == (old @bunches).filter(bunch => bunch.age < 36)
  claim result == (old @bunches).filter(bunch => bunch.age >= 36)
  claim @bunches.size + result.size == old @bunches.size

  spoiled = @bunches.filter(bunch => bunch.is_spoiled())
  @bunches.retain(bunch => not bunch.is_spoiled())
  spoiled
}
