// The packing shed: the trucks at its docks, their orders, and the crew's tally.
import server/store
import ./arrivals { Order }
import ./bunch { Kind }

pub const docks = 3

// `wanted` is what's still open of its order.
pub data Truck { number: Size, hours_left: Size, wanted: List<Kind> }

pub type Shed {
  pub readonly trucks: List<Truck> = [],  // in the order that they came
  pub readonly orders: Size = 0,          // how many trucks have ever come
  pub readonly missed: Size = 0,
}
  // Each order is open or missed, and is counted once.
  claim @orders == @trucks.size + @missed
  claim @trucks.size <= docks

  // A truck is only there while its order is open.
  claim every truck in @trucks { truck.hours_left > 0 and truck.wanted.size > 0 }

pub Shed is store.Row

pub fn Shed.new() -> Shed { Shed {} }

// Returns the new truck, or none if there's no dock for it.
pub fn Shed.admit(edit self, order: Order) -> Truck? {
  if @trucks.size >= docks { return none }
  @orders += 1
  truck = Truck { number: @orders, hours_left: order.stay, wanted: order.wanted }
  @trucks.push(truck)
  truck
}

// Returns the trucks whose time has run out, which leave short.
pub fn Shed.pass_hour(edit self) -> List<Truck> {
  leaving = @trucks.filter(truck => truck.hours_left == 1)
  @trucks = @trucks
    .filter(truck => truck.hours_left != 1)
    .map(truck => Truck { ..truck, hours_left: truck.hours_left - 1 })
  @missed += leaving.size
  leaving
}
