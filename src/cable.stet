// One stretch of cable. Its bunches are listed as the map draws them, from left to right, and they
// can only get on at an end.
import server/store
import ./bunch { Bunch }

pub type Cable { pub readonly capacity: Size, pub readonly bunches: List<Bunch> = [] }
  claim @bunches.size <= @capacity

pub Cable is store.Row

pub fn Cable.new(capacity: Size) -> Cable { Cable { capacity } }

pub fn Cable.room(self) -> Size { @capacity - @bunches.size }

pub fn Cable.add_left(edit self, train: [Bunch]) {
  require train.size <= @room()
  claim @bunches == train + old @bunches

  @bunches = train + @bunches
}
