// How the bunches will ripen, and when the trucks will dock, if nobody moves.
import ./bunch { Bunch, Ripeness }
import ./game { Game }
import ./layout { Line }
import ./shed { Shed, Truck }

// `hours[n]` is the bunch's ripeness n hours from now. It ends with the hour in which it spoils.
pub data Outlook { line: Line, bunch: Bunch, hours: List<Ripeness> }

// Lists every hanging bunch, in the map's order. This runs the game itself on a copy, and so it
// allows for neighbors that have yet to ripen, to spoil or even to be picked.
pub fn outlooks(game: Game) -> List<Outlook> {
  var found = List<Outlook>()
  for line in Line.all {
    for bunch in game.yard.bunches(line) {
      found.push(Outlook { line, bunch, hours: [bunch.ripeness()] })
    }
  }

  var future = copy game
  while not found.all(outlook => outlook.has_ended()) {
    _ = future.pass_hour()
    for edit outlook in found {
      if outlook.has_ended() { continue }
      later =
        future.yard.bunches(outlook.line).first_where(bunch => bunch.serial == outlook.bunch.serial)

      // With nobody hauling, a bunch only leaves its cable by spoiling.
      outlook.hours.push(later?.ripeness() else :spoiled)
    }
  }

  found
}

fn Outlook.has_ended(self) -> Bool { @hours.last() == Ripeness.spoiled }

// This truck is on the road, and docks `hours` from now. That's none if the gate is shut.
pub data Wait { truck: Truck, hours: Size? }

// Lists the trucks on the road, in order. Any that join later are behind them, and don't matter.
pub fn waits(shed: Shed) -> List<Wait> {
  if shed.gate is :shut { return shed.road.map(truck => Wait { truck, hours: none }) }

  var future = copy shed, found = List<Wait>(), hours = 0
  while not future.road.is_empty() {
    hours += 1
    _ = future.count_down_docks()
    if future.dock_next() is some(truck) { found.push(Wait { truck, hours }) }
  }

  found
}
