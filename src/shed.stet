// The packing shed: the trucks at its docks and on its road, their orders, and the crew's tally.
// What a move and an hour may do to it is in shed_rules.stet.
part shed_rules

import server/store
import ./arrivals { Order }
import ./bunch { Bunch, Kind }

pub const docks = 3
const road_capacity = 3

// `wanted` is what's still open of its order. On the road, `hours_left` is the whole of its stay.
pub data Truck { number: Size, hours_left: Size, wanted: List<Kind> }

// It stands between the road and the docks.
pub type Gate = open | shut

pub type Shed {
  pub readonly docked: List<Truck> = [],  // in the order that they came
  pub readonly road: List<Truck> = [],    // waiting for a dock, with the next one first
  pub readonly gate: Gate = :open,
  pub readonly orders: Size = 0,  // how many trucks have ever come
  pub readonly filled: Size = 0,
  pub readonly missed: Size = 0,
  pub readonly declined: Size = 0,
  pub readonly streak: Size = 0,  // orders filled since the last one was missed
  pub readonly best_streak: Size = 0,
  pub readonly packed: Size = 0,  // bunches
}
  // Each order is on the road, open, filled, missed or declined, and is counted once.
  claim @orders == @road.size + @docked.size + @filled + @missed + @declined
  claim @docked.size <= docks and @road.size <= road_capacity

  // No truck is there twice, and none has passed another.
  // allow(slow-guard): there are six trucks at most.
  claim is_in_order(@docked) and is_in_order(@road) and every truck in @docked {
    every waiting in @road { truck.number < waiting.number }
  }

  // So the next to come gets a number of its own.
  claim @docked.all(truck => truck.number <= @orders)
    and @road.all(truck => truck.number <= @orders)

  // A truck is only there while it has time left and wants something.
  claim every truck in @docked { truck.hours_left > 0 and truck.wanted.size > 0 }
  claim every truck in @road { truck.hours_left > 0 and truck.wanted.size > 0 }

spec fn is_in_order(trucks: [Truck]) -> Bool {
  every later in 0..trucks.size {
    every earlier in 0..later { trucks[earlier].number < trucks[later].number }
  }
}

// Games have been saved with this field's name from before there was a road.
pub Shed is store.Row { docked as "trucks" }

pub fn Shed.new() -> Shed { Shed {} }

// Returns the new truck, or none if the road has no room for it.
pub fn Shed.join_road(edit self, order: Order) -> Truck? {
  if @road.size >= road_capacity { return none }
  @orders += 1
  truck = Truck { number: @orders, hours_left: order.stay, wanted: order.wanted }
  @road.push(truck)
  truck
}

// Docks the first truck on the road if it can, and returns it.
pub fn Shed.dock_next(edit self) -> Truck? {
  if @gate is :shut or @road.is_empty() or @docked.size >= docks { return none }
  truck = @road.remove(0)
  @docked.push(truck)
  truck
}

pub fn Shed.set_gate(edit self, gate: Gate) { @gate = gate }

// Sends off the truck at this place on the road, and those behind it move up.
pub fn Shed.decline(edit self, at: Size) {
  require at < @road.size

  _ = @road.remove(at)
  @declined += 1
}

// Takes an hour off each docked truck's stay. Returns those whose time has run out, which leave
// short. Yard.pass_hour then moves the road.
pub fn Shed.count_down_docks(edit self) -> List<Truck> {
  leaving = @docked.filter(truck => truck.hours_left == 1)
  @docked = @docked
    .filter(truck => truck.hours_left != 1)
    .map(truck => Truck { ..truck, hours_left: truck.hours_left - 1 })
  @missed += leaving.size
  if not leaving.is_empty() { @streak = 0 }
  leaving
}

// Packs the bunch on the truck that wants it and leaves soonest, or on a tie, the one that came
// first. Returns that truck as it is now, or none if the bunch is refused. A truck that wants
// nothing more has left.
pub fn Shed.receive(edit self, bunch: Bunch) -> Truck? {
  // **The shed.** It takes a bunch exactly when an open order asks for that size and ripeness.
  claim (result is not none) == (old @docked).any(truck => truck.wanted.has(bunch.kind()))
  claim if result is none { identical(self, old self) }

  // No truck gets more than it ordered, and no part of an order is dropped without its bunch.
  claim if result is not none {
    @packed == old @packed + 1 and every kind: Kind {
      @demand(kind) == (old self).demand(kind) - if kind == bunch.kind() { 1 } else { 0 }
    }
  }

  // An order is tallied when its last bunch is packed, and not before.
  claim @filled
    == old @filled + if result is some(truck) and truck.wanted.size == 0 { 1 } else { 0 }

  claim if result is not none { is_packed(old self, [bunch], self) }
  claim if result is some(truck) { is_served(old @docked, bunch.kind(), truck) }

  at = @soonest_truck_for(bunch.kind()) else return none
  edit wanted = @docked[at].wanted
  _ = wanted.remove(wanted.find(bunch.kind()) else panic("this truck wants it"))
  @packed += 1
  if not wanted.is_empty() { return @docked[at] }

  @filled += 1
  @streak += 1
  @best_streak = max(@best_streak, @streak)
  @docked.remove(at)
}

fn Shed.soonest_truck_for(self, kind: Kind) -> Size? {
  claim (result is not none) == @docked.any(truck => truck.wanted.has(kind))
  claim if result is some(at) {
    @docked.find_where(truck => is_due_first(@docked, truck, kind)) == at
  }

  var soonest: Size? = none
  for at, truck in @docked {
    if not truck.wanted.has(kind) { continue }
    if soonest is some(best) and @docked[best].hours_left <= truck.hours_left { continue }
    soonest = at
  }

  soonest
}
