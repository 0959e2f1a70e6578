// One stretch of cable. Its bunches are listed as the map draws them, from left to right, and they
// can only get on or off at an end.
import server/store
import ./bunch { Bunch }

pub type Cable { pub readonly capacity: Size, pub readonly bunches: List<Bunch> = [] }
  claim @bunches.size <= @capacity

pub Cable is store.Row

pub fn Cable.new(capacity: Size) -> Cable { Cable { capacity } }

pub fn Cable.room(self) -> Size { @capacity - @bunches.size }

pub fn Cable.add_left(edit self, train: [Bunch]) {
  require train.size <= @room()
  claim @bunches == train + old @bunches

  @bunches = train + @bunches
}

pub fn Cable.add_right(edit self, train: [Bunch]) {
  require train.size <= @room()
  claim @bunches == old @bunches + train

  @bunches.extend(train)
}

pub fn Cable.take_left(edit self, count: Size) -> List<Bunch> {
  require count <= @bunches.size
  claim result.size == count and result + @bunches == old @bunches

  train = copy @bunches[..count]
  @bunches.remove_range(0, count)
  train
}

pub fn Cable.take_right(edit self, count: Size) -> List<Bunch> {
  require count <= @bunches.size
  claim result.size == count and @bunches + result == old @bunches

  @bunches.split_off(@bunches.size - count)
}

// ## Ripening

// Ages every bunch by an hour, and by one more for each neighbor that was ripe as the hour began.
pub fn Cable.ripen(edit self) {
  claim @bunches.size == old @bunches.size
  claim every at, was in old @bunches {
    @bunches[at] == Bunch { ..was, age: @bunches[at].age }
      and @bunches[at].age
        == was.age + 1 + ripe_at(old @bunches, at - 1) + ripe_at(old @bunches, at + 1)
  }

  @bunches = List.filled_by(@bunches.size, at => {
    bunch = @bunches[at]
    Bunch { ..bunch, age: bunch.age + 1 + ripe_neighbors(@bunches, at) }
  })
}

fn ripe_neighbors(bunches: [Bunch], at: Size) -> Size {
  [at - 1, at + 1].count(beside => bunches.get(beside) is some(bunch) and bunch.is_ripe())
}

// This is 1 if there's a ripe bunch at that position, and otherwise 0.
spec fn ripe_at(bunches: [Bunch], at: Int) -> Int {
  if 0 <= at < bunches.size and 24 <= bunches[at].age < 36 { 1 } else { 0 }
}

// Removes the spoiled bunches and returns them. The rest close up.
pub fn Cable.cut_down_spoiled(edit self) -> List<Bunch> {
  claim @bunches == (old @bunches).filter(bunch => bunch.age < 36)
  claim result == (old @bunches).filter(bunch => bunch.age >= 36)
  claim @bunches.size + result.size == old @bunches.size

  spoiled = @bunches.filter(bunch => bunch.is_spoiled())
  @bunches.retain(bunch => not bunch.is_spoiled())
  spoiled
}
