// The plantation's cableway, and its rules. Nothing here waits or reads the clock.
import server/store
import ./arrivals { Arrivals, Pick }
import ./bunch { Bunch, Kind, Tag }
import ./cable { Cable, lasting }
import ./layout { Field, Line, Route }
import ./moves { Event, Move, Packing, Refusal }
import ./shed { is_hour_at_shed, is_packed, Shed, Truck }

// The winch is what makes the puzzle: the whole crew shares its hauls.
pub const hauls_per_hour = 2
pub const max_hauls = 12

type Hauls = Int where 0 <= it <= max_hauls

pub type Yard {
  pub readonly hour: Size = 0,
  pub readonly cables: [Cable; 6],  // one for each Line
  pub readonly field: Field = :east,
  pub readonly route: Route = :a,
  pub readonly hauls: Hauls = max_hauls,
  pub readonly shed: Shed = Shed.new(),
  pub readonly picked: Size = 0,
  pub readonly spoiled: Size = 0,
}
  // Every bunch picked is hanging, packed or spoiled.
  claim @picked == @cables.sum(cable => cable.bunches.size) + @shed.packed + @spoiled

  // No bunch hangs twice.
  // allow(slow-guard): the cables hold 24 bunches in all.
  claim every cable in @cables {
    every bunch in cable.bunches { times_hung(@cables, bunch.serial) == 1 }
  }

  // Each hanging bunch was picked and hasn't spoiled. It has aged by at least one for each bunch
  // that was picked after it, which is why it's gone before its tag is used again.
  claim every cable in @cables {
    every bunch in cable.bunches { 0 <= @picked - 1 - bunch.serial <= bunch.age < 36 }
  }

  // Each cable is as long as the layout says.
  claim every line in Line.all { @cables[Int(line)].capacity == line.capacity }

spec fn times_hung(cables: [Cable; 6], serial: Int) -> Int {
  cables.sum(cable => cable.bunches.count(bunch => bunch.serial == serial))
}

pub Yard is store.Row

pub fn Yard.new() -> Yard {
  var cables = [Cable(0), Cable(0), Cable(0), Cable(0), Cable(0), Cable(0)]
  for line in Line.all { cables[Int(line)] = Cable(line.capacity) }
  Yard { cables }
}

pub fn Yard.cable(self, line: Line) -> read Cable { @cables[Int(line)] }

pub fn Yard.bunches(self, line: Line) -> [Bunch] { @cable(line).bunches }

pub fn Yard.hanging(self) -> Int { @cables.sum(cable => cable.bunches.size) }

// ## Moves

pub fn Yard.play(edit self, move: Move) -> Event fails Refusal {
  claim if fails { identical(self, old self) }

  // **Order.** No move reorders the bunches on a cable.
  claim if succeeds {
    match move {
      :set_field(_) | :set_route(_) => @cables == old @cables
      :couple(_, _) => every line: Line {
        is_in_same_order((old self).bunches(line), @bunches(line))
      }
      :feed => is_shifted(old self, self, @field.line, :main)
      :push | :pull => match @route.spur {
        some(spur) => is_shifted(old self, self, :main, spur)
        none => is_delivered(old self, self)
      }
    }
  }

  // **Spurs.** Bunches go in and come out at the same end, so the last one in is the first one out.
  claim if succeeds and move is :push and @route.spur is some(spur) {
    result is :hauled(train, _, _)
      and train.size > 0
      and @bunches(spur) == train + (old self).bunches(spur)
  }

  claim if succeeds and move is :pull {
    @route.spur is some(spur)
      and result is :hauled(train, _, _)
      and train.size > 0
      and (old self).bunches(spur) == train + @bunches(spur)
  }

  // Only a push to the shed packs anything.
  claim (move is :push and @route is :shed) or identical(@shed, old @shed)

  match move {
    :set_field(field) => {
      @field = field
      :field_set(field)
    }
    :set_route(route) => {
      @route = route
      :route_set(route)
    }
    :couple(one, other) => @couple(one, other)
    :feed => @haul_right(@field.line, :main)
    :push => if @route.spur is some(spur) { @haul_right(:main, spur) } else { @deliver() }
    :pull => @haul_left(@route.spur else fail Refusal.shed_is_one_way, :main)
  }
}

// Read along the two cables, the same bunches are in the same order as before, and every other
// cable is left alone.
spec fn is_shifted(before: Yard, after: Yard, left: Line, right: Line) -> Bool {
  after.bunches(left) + after.bunches(right) == before.bunches(left) + before.bunches(right)
    and every line: Line {
      line == left or line == right or after.bunches(line) == before.bunches(line)
    }
}

// Bunches have left from the head of the main line and nowhere else, and each of them has closed
// one open request for its own size and ripeness.
spec fn is_delivered(before: Yard, after: Yard) -> Bool {
  was = before.bunches(:main)
  kept = after.bunches(:main)
  kept.size <= was.size
    and kept == was[..kept.size]
    and every line: Line { line is :main or after.bunches(line) == before.bunches(line) }
    and every kind: Kind {
      before.shed.demand(kind) - after.shed.demand(kind)
        == was[kept.size..].count(bunch => bunch.kind() == kind)
    }
    and is_packed(before.shed, was[kept.size..], after.shed)
}

spec fn is_in_same_order(before: [Bunch], after: [Bunch]) -> Bool {
  after.size == before.size and every at, bunch in before { after[at].serial == bunch.serial }
}

fn Yard.couple(edit self, one: Tag, other: Tag) -> Event fails Refusal {
  (line, one_at) = @find(one) else fail Refusal.no_such_bunch(one)
  (other_line, other_at) = @find(other) else fail Refusal.no_such_bunch(other)
  if line != other_line { fail Refusal.different_cables }

  first = min(one_at, other_at)
  last = max(one_at, other_at)
  @cables[Int(line)].couple(first, last)
  :coupled(@bunches(line)[first..=last])
}

fn Yard.find(self, tag: Tag) -> (Line, Size)? {
  for line in Line.all {
    if @bunches(line).find_where(bunch => bunch.tag() == tag) is some(at) { return (line, at) }
  }

  none
}

fn Yard.haul_right(edit self, from: Line, to: Line) -> Event fails Refusal {
  @check_can_haul(from)
  size = @cable(from).right_train_size()
  @check_room(to, size)

  train = @cables[Int(from)].take_right(size)
  @cables[Int(to)].add_left(train)
  @hauls -= 1
  :hauled(train, from, to)
}

fn Yard.haul_left(edit self, from: Line, to: Line) -> Event fails Refusal {
  @check_can_haul(from)
  size = @cable(from).left_train_size()
  @check_room(to, size)

  train = @cables[Int(from)].take_left(size)
  @cables[Int(to)].add_right(train)
  @hauls -= 1
  :hauled(train, from, to)
}

// The train's bunches reach the shed one at a time. The first that fits no order stops at the door,
// and so do those behind it.
fn Yard.deliver(edit self) -> Event fails Refusal {
  @check_can_haul(:main)
  edit main = @cables[Int(Line.main)]
  var packed = List<Packing>(), turned_away: Bunch? = none
  for _ in 0..main.right_train_size() {
    bunch = main.bunches[main.bunches.size - 1]
    truck = @shed.receive(bunch) else {
      if packed.is_empty() { fail Refusal.not_wanted(bunch) }
      turned_away = bunch
      break
    }

    _ = main.take_right(1)
    packed.push(Packing { bunch, truck })
  }

  @hauls -= 1
  :delivered(packed, turned_away)
}

fn Yard.check_can_haul(self, from: Line) fails Refusal {
  if @bunches(from).is_empty() { fail Refusal.empty(from) }
  if @hauls == 0 { fail Refusal.no_hauls }
}

fn Yard.check_room(self, to: Line, train_size: Size) fails Refusal {
  room = @cable(to).room()
  if train_size > room { fail Refusal.no_room(to, room, train_size) }
}

// ## Hours

// What an hour brings, with no help from the crew.
pub type Happening =
  | spoiled(Bunch, Line)
  | picked(Bunch, Line)
  | truck_missed(Truck)
  | truck_came(Truck)

pub fn Yard.pass_hour(edit self, arrived: Arrivals) -> List<Happening> {
  // **Order and ripening.** An hour ages each cable's bunches, takes the spoiled ones off and
  // leaves the rest in order. The only bunch that it adds is the one that was picked, if there's
  // room.
  claim every line: Line {
    @bunches(line) == newly_hung(old self, arrived.pick, line) + lasting((old self).bunches(line))
  }

  claim @shed.packed == old @shed.packed and @shed.filled == old @shed.filled

  // **The shed.** An open order keeps its wants until its truck's time is up.
  claim is_hour_at_shed(old @shed, arrived.order, @shed)

  @hour += 1
  @hauls = min(@hauls + hauls_per_hour, max_hauls)

  var happened = @ripen_all()
  if arrived.pick is some(pick) and @hang(pick) is some(bunch) {
    happened.push(:picked(bunch, pick.field.line))
  }

  for truck in @shed.pass_hour() { happened.push(:truck_missed(truck)) }
  if arrived.order is some(order) and @shed.admit(order) is some(truck) {
    happened.push(:truck_came(truck))
  }

  happened
}

// What the pickers add to the back of this line in the coming hour.
spec fn newly_hung(before: Yard, pick: Pick?, line: Line) -> [Bunch] {
  brought = pick else return []
  if brought.field.line != line
      or lasting(before.bunches(line)).size >= before.cable(line).capacity {
    return []
  }

  [Bunch { serial: before.picked, size: brought.size, age: brought.age }]
}

fn Yard.ripen_all(edit self) -> List<Happening> {
  claim every line: Line { @bunches(line) == lasting((old self).bunches(line)) }

  var happened = List<Happening>()
  for done, line in Line.all {
    // The cables that are done have ripened, and the rest are untouched.
    invariant every at in 0..done { @cables[at].bunches == lasting((old @cables)[at].bunches) }

    invariant every at in done..6 { @cables[at].bunches == (old @cables)[at].bunches }

    happened.append(@ripen(line).map(bunch => Happening.spoiled(bunch, line)))
  }

  happened
}

// Returns the bunches that spoiled.
fn Yard.ripen(edit self, line: Line) -> List<Bunch> {
  edit cable = @cables[Int(line)]
  spoiled = cable.pass_hour()
  @spoiled += spoiled.size
  prove every serial: Int {
    times_hung(@cables, serial) <= times_hung(old @cables, serial)
  }

  prove every other in @cables {
    every bunch in other.bunches { times_hung(old @cables, bunch.serial) == 1 }
  }

  prove every other in @cables {
    every bunch in other.bunches { times_hung(@cables, bunch.serial) >= 1 }
  }

  spoiled
}

// If the line is full, the pickers leave the bunch on the plant.
fn Yard.hang(edit self, pick: Pick) -> Bunch? {
  // The bunches have aged since the last one was picked.
  proved require every line: Line {
    every bunch in @bunches(line) { @picked - bunch.serial <= bunch.age }
  }

  edit cable = @cables[Int(pick.field.line)]
  if cable.room() == 0 { return none }
  bunch = Bunch { serial: @picked, size: pick.size, age: pick.age }
  cable.add_left([bunch])
  @picked += 1
  bunch
}

// So the tag that a player types always means one bunch.
pub proof fn tags_are_unique(yard: Yard, line: Line, at: Size, other_line: Line, other_at: Size) {
  require at < yard.bunches(line).size and other_at < yard.bunches(other_line).size
  require yard.bunches(line)[at].tag() == yard.bunches(other_line)[other_at].tag()

  claim line == other_line and at == other_at
}
