// The packing shed: the trucks at its docks and on its road, their orders, and the crew's tally.
import server/store
import ./arrivals { Order }
import ./bunch { Bunch, Kind }

pub const docks = 3
const road_capacity = 3

// `wanted` is what's still open of its order. On the road, `hours_left` is the whole of its stay.
pub data Truck { number: Size, hours_left: Size, wanted: List<Kind> }

// It stands between the road and the docks.
pub type Gate = open | shut

pub type Shed {
  pub readonly docked: List<Truck> = [],  // in the order that they came
  pub readonly road: List<Truck> = [],    // waiting for a dock, with the next one first
  pub readonly gate: Gate = :open,
  pub readonly orders: Size = 0,  // how many trucks have ever come
  pub readonly filled: Size = 0,
  pub readonly missed: Size = 0,
  pub readonly declined: Size = 0,
  pub readonly streak: Size = 0,  // orders filled since the last one was missed
  pub readonly best_streak: Size = 0,
  pub readonly packed: Size = 0,  // bunches
}
  // Each order is on the road, open, filled, missed or declined, and is counted once.
  claim @orders == @road.size + @docked.size + @filled + @missed + @declined
  claim @docked.size <= docks and @road.size <= road_capacity

  // No truck is there twice, and none has passed another.
  // allow(slow-guard): there are six trucks at most.
  claim is_in_order(@docked) and is_in_order(@road) and every truck in @docked {
    every waiting in @road { truck.number < waiting.number }
  }

  // So the next to come gets a number of its own.
  claim @docked.all(truck => truck.number <= @orders)
    and @road.all(truck => truck.number <= @orders)

  // A truck is only there while it has time left and wants something.
  claim every truck in @docked { truck.hours_left > 0 and truck.wanted.size > 0 }
  claim every truck in @road { truck.hours_left > 0 and truck.wanted.size > 0 }

spec fn is_in_order(trucks: [Truck]) -> Bool {
  every later in 0..trucks.size {
    every earlier in 0..later { trucks[earlier].number < trucks[later].number }
  }
}

// Games have been saved with this field's name from before there was a road.
pub Shed is store.Row { docked as "trucks" }

pub fn Shed.new() -> Shed { Shed {} }

// Returns the new truck, or none if the road has no room for it.
pub fn Shed.join_road(edit self, order: Order) -> Truck? {
  if @road.size >= road_capacity { return none }
  @orders += 1
  truck = Truck { number: @orders, hours_left: order.stay, wanted: order.wanted }
  @road.push(truck)
  truck
}

// Docks the first truck on the road if it can, and returns it.
pub fn Shed.dock_next(edit self) -> Truck? {
  if @gate is :shut or @road.is_empty() or @docked.size >= docks { return none }
  truck = @road.remove(0)
  @docked.push(truck)
  truck
}

pub fn Shed.set_gate(edit self, gate: Gate) { @gate = gate }

pub spec fn is_gate_set(before: Shed, gate: Gate, after: Shed) -> Bool {
  identical(after, Shed { ..before, gate })
}

// Sends off the truck at this place on the road, and those behind it move up.
pub fn Shed.decline(edit self, at: Size) {
  require at < @road.size

  _ = @road.remove(at)
  @declined += 1
}

// What declining this truck does to the shed. It isn't a miss, and no other truck is touched.
pub spec fn is_declined(before: Shed, number: Int, after: Shed) -> Bool {
  at = before.road.find_where(truck => truck.number == number) else return false
  after.road == before.road.without(at)
    and after.declined == before.declined + 1
    and after.docked == before.docked
    and (after.filled, after.missed, after.packed) == (before.filled, before.missed, before.packed)
    and (after.streak, after.best_streak) == (before.streak, before.best_streak)
}

// Takes an hour off each docked truck's stay. Returns those whose time has run out, which leave
// short. Yard.pass_hour then moves the road.
pub fn Shed.count_down_docks(edit self) -> List<Truck> {
  leaving = @docked.filter(truck => truck.hours_left == 1)
  @docked = @docked
    .filter(truck => truck.hours_left != 1)
    .map(truck => Truck { ..truck, hours_left: truck.hours_left - 1 })
  @missed += leaving.size
  if not leaving.is_empty() { @streak = 0 }
  leaving
}

// What an hour does to the shed, when it brings this order.
pub spec fn is_hour_at_shed(before: Shed, order: Order?, after: Shed) -> Bool {
  staying = before.docked.filter(truck => truck.hours_left > 1)
  leaving = before.docked.size - staying.size

  // A truck that stays wants just what it did, and has an hour less.
  after.docked.size >= staying.size
    and every at, was in staying {
      after.docked[at].number == was.number
        and after.docked[at].wanted == was.wanted
        and after.docked[at].hours_left == was.hours_left - 1
    }
    and is_road_moved(before, order, staying.size, after)
    and after.missed == before.missed + leaving
    and after.streak == (if leaving > 0 { 0 } else { before.streak })
    and after.best_streak == before.best_streak
    and after.filled == before.filled
    and after.declined == before.declined
    and after.packed == before.packed
}

// **The road.** The order's truck joins at the back if there's room. Then the first one docks, just
// as it was, if the gate is open and there's a dock for it. No other truck comes or changes.
spec fn is_road_moved(before: Shed, order: Order?, docks_in_use: Int, after: Shed) -> Bool {
  newly_docked = after.docked[docks_in_use.clamp(0, after.docked.size)..]
  queue = newly_docked + after.road
  queue.size >= before.road.size
    and queue[..before.road.size] == before.road
    and is_joined(order, before.road.size, before.orders + 1, queue[before.road.size..])
    and newly_docked.size
      == if before.gate is :open and queue.size > 0 and docks_in_use < 3 { 1 } else { 0 }
}

spec fn is_joined(order: Order?, waiting: Int, number: Int, came: [Truck]) -> Bool {
  if order is some(placed) and waiting < 3 {
    came.size == 1
      and came[0].number == number
      and came[0].wanted == placed.wanted
      and came[0].hours_left == placed.stay
  } else {
    came.size == 0
  }
}

// How many bunches of this kind the open orders still ask for.
pub spec fn Shed.demand(self, kind: Kind) -> Int {
  @docked.sum(truck => truck.wanted.count(wanted => wanted == kind))
}

// Packs the bunch on the truck that wants it and leaves soonest, or on a tie, the one that came
// first. Returns that truck as it is now, or none if the bunch is refused. A truck that wants
// nothing more has left.
pub fn Shed.receive(edit self, bunch: Bunch) -> Truck? {
  // **The shed.** It takes a bunch exactly when an open order asks for that size and ripeness.
  claim (result is not none) == (old @docked).any(truck => truck.wanted.has(bunch.kind()))
  claim if result is none { identical(self, old self) }

  // No truck gets more than it ordered, and no part of an order is dropped without its bunch.
  claim if result is not none {
    @packed == old @packed + 1 and every kind: Kind {
      @demand(kind) == (old self).demand(kind) - if kind == bunch.kind() { 1 } else { 0 }
    }
  }

  // An order is tallied when its last bunch is packed, and not before.
  claim @filled
    == old @filled + if result is some(truck) and truck.wanted.size == 0 { 1 } else { 0 }

  claim if result is not none { is_packed(old self, [bunch], self) }
  claim if result is some(truck) { is_served(old @docked, bunch.kind(), truck) }

  at = @soonest_truck_for(bunch.kind()) else return none
  edit wanted = @docked[at].wanted
  _ = wanted.remove(wanted.find(bunch.kind()) else panic("this truck wants it"))
  @packed += 1
  if not wanted.is_empty() { return @docked[at] }

  @filled += 1
  @streak += 1
  @best_streak = max(@best_streak, @streak)
  @docked.remove(at)
}

// What packing these bunches does to the shed. They arrive from the end of the list.
pub spec fn is_packed(before: Shed, bunches: [Bunch], after: Shed) -> Bool {
  left_full = before.docked.size - after.docked.size
  after.docked == loaded(before.docked, bunches)
    and after.road == before.road
    and after.packed == before.packed + bunches.size
    and after.filled == before.filled + left_full
    and after.missed == before.missed
    and after.declined == before.declined
    and after.streak == before.streak + left_full
    and after.best_streak
      == if left_full > 0 { max(before.best_streak, after.streak) } else { before.best_streak }
}

// The trucks that are still there once these bunches are packed, with what they still want.
pub spec fn loaded(docked: [Truck], bunches: [Bunch]) -> [Truck] {
  claim result.size <= docked.size
  claim every truck in result { docked.any(was => was.number == truck.number) }

  last_to_arrive = bunches.first() else return docked
  with_one_packed(loaded(docked, bunches[1..]), last_to_arrive.kind())
}

spec fn with_one_packed(docked: [Truck], kind: Kind) -> [Truck] {
  at = docked.find_where(truck => is_due_first(docked, truck, kind)) else return docked
  truck = docked[at]
  request = truck.wanted.find(kind) else return docked
  wanted = truck.wanted.without(request)
  if wanted.size == 0 {
    docked.without(at)
  } else {
    docked.with_item_at(at, Truck { ..truck, wanted })
  }
}

// This is the truck that gets a bunch of this kind, with what it still wants after that.
pub spec fn is_served(docked: [Truck], kind: Kind, served: Truck) -> Bool {
  at = docked.find_where(truck => is_due_first(docked, truck, kind)) else return false
  request = docked[at].wanted.find(kind) else return false
  served.number == docked[at].number and served.wanted == docked[at].wanted.without(request)
}

// The truck wants this kind, and no other that does leaves sooner.
spec fn is_due_first(docked: [Truck], truck: Truck, kind: Kind) -> Bool {
  truck.wanted.has(kind) and every other in docked {
    not other.wanted.has(kind) or truck.hours_left <= other.hours_left
  }
}

fn Shed.soonest_truck_for(self, kind: Kind) -> Size? {
  claim (result is not none) == @docked.any(truck => truck.wanted.has(kind))
  claim if result is some(at) {
    @docked.find_where(truck => is_due_first(@docked, truck, kind)) == at
  }

  var soonest: Size? = none
  for at, truck in @docked {
    if not truck.wanted.has(kind) { continue }
    if soonest is some(best) and @docked[best].hours_left <= truck.hours_left { continue }
    soonest = at
  }

  soonest
}
