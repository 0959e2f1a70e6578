// The rulebook's rules for the shed. None of this runs, and it mustn't call the code in shed.stet,
// which is proved to obey it. It's a part of that module only so that it can build a Shed.
part of shed

// ## The gate and declines

pub spec fn is_gate_set(before: Shed, gate: Gate, after: Shed) -> Bool {
  identical(after, Shed { ..before, gate })
}

// What declining this truck does to the shed. It isn't a miss, and no other truck is touched.
pub spec fn is_declined(before: Shed, number: Int, after: Shed) -> Bool {
  at = before.road.find_where(truck => truck.number == number) else return false
  after.road == before.road.without(at)
    and after.declined == before.declined + 1
    and after.docked == before.docked
    and (after.filled, after.missed, after.packed) == (before.filled, before.missed, before.packed)
    and (after.streak, after.best_streak) == (before.streak, before.best_streak)
}

// ## Packing

// How many bunches of this kind the open orders still ask for.
pub spec fn Shed.demand(self, kind: Kind) -> Int {
  @docked.sum(truck => truck.wanted.count(wanted => wanted == kind))
}

// What packing these bunches does to the shed. They arrive from the end of the list.
pub spec fn is_packed(before: Shed, bunches: [Bunch], after: Shed) -> Bool {
  left_full = before.docked.size - after.docked.size
  after.docked == loaded(before.docked, bunches)
    and after.road == before.road
    and after.packed == before.packed + bunches.size
    and after.filled == before.filled + left_full
    and after.missed == before.missed
    and after.declined == before.declined
    and after.streak == before.streak + left_full
    and after.best_streak
      == if left_full > 0 { max(before.best_streak, after.streak) } else { before.best_streak }
}

// The trucks that are still there once these bunches are packed, with what they still want.
pub spec fn loaded(docked: [Truck], bunches: [Bunch]) -> [Truck] {
  claim result.size <= docked.size
  claim every truck in result { docked.any(was => was.number == truck.number) }

  last_to_arrive = bunches.first() else return docked
  with_one_packed(loaded(docked, bunches[1..]), last_to_arrive.kind())
}

spec fn with_one_packed(docked: [Truck], kind: Kind) -> [Truck] {
  at = docked.find_where(truck => is_due_first(docked, truck, kind)) else return docked
  truck = docked[at]
  request = truck.wanted.find(kind) else return docked
  wanted = truck.wanted.without(request)
  if wanted.size == 0 {
    docked.without(at)
  } else {
    docked.with_item_at(at, Truck { ..truck, wanted })
  }
}

// This is the truck that gets a bunch of this kind, with what it still wants after that.
pub spec fn is_served(docked: [Truck], kind: Kind, served: Truck) -> Bool {
  at = docked.find_where(truck => is_due_first(docked, truck, kind)) else return false
  request = docked[at].wanted.find(kind) else return false
  served.number == docked[at].number and served.wanted == docked[at].wanted.without(request)
}

// The truck wants this kind, and no other that does leaves sooner.
spec fn is_due_first(docked: [Truck], truck: Truck, kind: Kind) -> Bool {
  truck.wanted.has(kind) and every other in docked {
    not other.wanted.has(kind) or truck.hours_left <= other.hours_left
  }
}

// ## Hours

// All that an hour does to the shed, when it brings this order: the docks count down, and then the
// road moves.
pub spec fn is_hour_at_shed(before: Shed, order: Order?, after: Shed) -> Bool {
  staying = before.docked.filter(truck => truck.hours_left > 1)
  leaving = before.docked.size - staying.size

  // A truck that stays wants just what it did, and has an hour less.
  after.docked.size >= staying.size
    and every at, was in staying {
      after.docked[at].number == was.number
        and after.docked[at].wanted == was.wanted
        and after.docked[at].hours_left == was.hours_left - 1
    }
    and is_road_moved(before, order, staying.size, after)
    and after.missed == before.missed + leaving
    and after.streak == (if leaving > 0 { 0 } else { before.streak })
    and after.best_streak == before.best_streak
    and after.filled == before.filled
    and after.declined == before.declined
    and after.packed == before.packed
}

// **The road.** The order's truck joins at the back if there's room. Then the first one docks, just
// as it was, if the gate is open and there's a dock for it. No other truck comes or changes.
spec fn is_road_moved(before: Shed, order: Order?, docks_in_use: Int, after: Shed) -> Bool {
  newly_docked = after.docked[docks_in_use.clamp(0, after.docked.size)..]
  queue = newly_docked + after.road
  queue.size >= before.road.size
    and queue[..before.road.size] == before.road
    and is_joined(order, before.road.size, before.orders + 1, queue[before.road.size..])
    and newly_docked.size
      == if before.gate is :open and queue.size > 0 and docks_in_use < 3 { 1 } else { 0 }
}

spec fn is_joined(order: Order?, waiting: Int, number: Int, came: [Truck]) -> Bool {
  if order is some(placed) and waiting < 3 {
    came.size == 1
      and came[0].number == number
      and came[0].wanted == placed.wanted
      and came[0].hours_left == placed.stay
  } else {
    came.size == 0
  }
}
