// What chance brings to the plantation in each hour. It depends only on the seed and the hour.
import random
import ./bunch { BunchSize, Kind, Ripeness }
import ./layout { Field }

// The pickers start this many hours before the crew and the trucks, so there's something to shunt.
pub const head_start = 8

const max_picked_age = 8
const min_order_size = 2
const max_order_size = 4
const min_stay = 20
const max_stay = 30
const ordered_ripenesses: [Ripeness] = [:green, :turning, :ripe]

pub type PickedAge = Int where 0 <= it <= max_picked_age
pub data Pick { field: Field, size: BunchSize, age: PickedAge }

// `stay` is how many hours the truck will wait.
pub data Order { wanted: List<Kind>, stay: Size } where wanted.size > 0 and stay > 0

// The pick needs room on its line, and the order needs room on the road, or else they don't come.
pub data Arrivals { pick: Pick? = none, order: Order? = none }

pub fn draw(seed: Int, hour: Size) -> Arrivals {
  // The numbers are README.md's.
  claim result.pick is some(pick) and pick.age <= 8
  claim (result.order is not none) == (hour >= 8)
  claim if result.order is some(order) {
    2 <= order.wanted.size <= 4
      and 20 <= order.stay <= 30
      and every kind in order.wanted { kind.ripeness is not :spoiled }
  }

  var rng = random.stream(seed, hour)
  Arrivals {
    pick: draw_pick(edit rng),
    order: if hour >= head_start { draw_order(edit rng) } else { none },
  }
}

fn draw_pick(edit rng: random.Rng) -> Pick {
  Pick {
    field: one_of(edit rng, Field.all),
    size: one_of(edit rng, BunchSize.all),
    age: rng.between(0, max_picked_age),
  }
}

fn draw_order(edit rng: random.Rng) -> Order {
  var wanted = List<Kind>()
  for _ in 0..rng.between(min_order_size, max_order_size) {
    size = one_of(edit rng, BunchSize.all)
    wanted.push(Kind { size, ripeness: one_of(edit rng, ordered_ripenesses) })
  }

  wanted.sort_by(kind => (Int(kind.size), Int(kind.ripeness)))
  Order { wanted, stay: rng.between(min_stay, max_stay) }
}

fn one_of<T: Copy>(edit rng: random.Rng, choices: [T]) -> T { choices[rng.below(choices.size)] }
