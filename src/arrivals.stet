// What chance brings to the plantation in each hour. It depends only on the seed and the hour.
import random
import ./bunch { BunchSize }
import ./layout { Field }

const pick_chance = 0.75
const max_picked_age = 8

pub type PickedAge = Int where 0 <= it <= max_picked_age
pub data Pick { field: Field, size: BunchSize, age: PickedAge }
pub data Arrivals { pick: Pick? = none }

pub fn draw(seed: Int, hour: Size) -> Arrivals {
  var rng = random.stream(seed, hour)
  Arrivals { pick: if rng.chance(pick_chance) { draw_pick(edit rng) } else { none } }
}

fn draw_pick(edit rng: random.Rng) -> Pick {
  Pick {
    field: one_of(edit rng, Field.all),
    size: one_of(edit rng, BunchSize.all),
    age: rng.between(0, max_picked_age),
  }
}

fn one_of<T: Copy>(edit rng: random.Rng, choices: [T]) -> T { choices[rng.below(choices.size)] }
