// The plantation's cableway, and its rules. Nothing here waits or reads the clock.
import arrays
import server/store
import ./arrivals { Arrivals, Pick }
import ./bunch { Bunch }
import ./cable { Cable }
import ./layout { Line }

pub type Yard {
  pub readonly hour: Size = 0,
  pub readonly cables: [Cable; 6],  // one for each Line
  pub readonly picked: Size = 0,
  pub readonly spoiled: Size = 0,
}
  // Every bunch picked is hanging or spoiled.
  claim @picked == @cables.sum(cable => cable.bunches.size) + @spoiled

pub Yard is store.Row

pub fn Yard.new() -> Yard {
  Yard { cables: arrays.map(Line.all, line => Cable(line.capacity)) }
}

pub fn Yard.bunches(self, line: Line) -> [Bunch] { @cables[Int(line)].bunches }

pub fn Yard.hanging(self) -> Int { @cables.sum(cable => cable.bunches.size) }

pub fn Yard.pass_hour(edit self, arrived: Arrivals) {
  @hour += 1
  for line in Line.all { @ripen(line) }
  if arrived.pick is some(pick) { @hang(pick) }
}

fn Yard.ripen(edit self, line: Line) {
  edit cable = @cables[Int(line)]
  cable.ripen()
  @spoiled += cable.cut_down_spoiled().size
}

// If the line is full, the pickers leave the bunch on the plant.
fn Yard.hang(edit self, pick: Pick) {
  edit cable = @cables[Int(pick.field.line)]
  if cable.room() == 0 { return }
  cable.add_left([Bunch { serial: @picked, size: pick.size, age: pick.age }])
  @picked += 1
}
