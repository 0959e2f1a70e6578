// The plantation's cableway, and its rules. Nothing here waits or reads the clock.
import server/store
import ./arrivals { Arrivals, Pick }
import ./bunch { Bunch, Kind, Tag }
import ./cable { Cable, lasting }
import ./layout { Field, Line, Route }
import ./moves { Event, Move, Packing, Refusal }
import ./rulebook
import ./shed { is_packed, Shed, Truck }

// The winch is what makes the puzzle: the whole crew shares its hauls.
pub const hauls_per_hour = 2
pub const max_hauls = 12
const hauls_to_decline = 2

type Hauls = Int where 0 <= it <= max_hauls

pub type Yard {
  pub readonly hour: Size = 0,
  pub readonly cables: [Cable; 6],  // one for each Line
  pub readonly field: Field = :east,
  pub readonly route: Route = :a,
  pub readonly hauls: Hauls = max_hauls,
  pub readonly shed: Shed = Shed.new(),
  pub readonly picked: Size = 0,
  pub readonly spoiled: Size = 0,
}
  // Every bunch picked is hanging, packed or spoiled.
  claim @picked == @cables.sum(cable => cable.bunches.size) + @shed.packed + @spoiled

  // No bunch hangs twice.
  // allow(slow-guard): the cables hold 24 bunches in all.
  claim every cable in @cables {
    every bunch in cable.bunches { times_hung(@cables, bunch.serial) == 1 }
  }

  // Each hanging bunch was picked and hasn't spoiled. It has aged by at least one for each bunch
  // that was picked after it, which is why it's gone before its tag is used again.
  claim every cable in @cables {
    every bunch in cable.bunches { 0 <= @picked - 1 - bunch.serial <= bunch.age < 36 }
  }

  // Each cable is as long as the layout says.
  claim every line in Line.all { @cables[Int(line)].capacity == line.capacity }

spec fn times_hung(cables: [Cable; 6], serial: Int) -> Int {
  cables.sum(cable => cable.bunches.count(bunch => bunch.serial == serial))
}

pub Yard is store.Row

pub fn Yard.new() -> Yard {
  var cables = [Cable(0), Cable(0), Cable(0), Cable(0), Cable(0), Cable(0)]
  for line in Line.all { cables[Int(line)] = Cable(line.capacity) }
  Yard { cables }
}

pub fn Yard.cable(self, line: Line) -> read Cable { @cables[Int(line)] }

pub fn Yard.bunches(self, line: Line) -> [Bunch] {
  claim result == @cables[Int(line)].bunches  // The rulebook reads the cables through this.

  @cable(line).bunches
}

pub fn Yard.hanging(self) -> Int { @cables.sum(cable => cable.bunches.size) }

// ## Moves

pub fn Yard.play(edit self, move: Move) -> Event fails Refusal {
  claim succeeds == rulebook.is_legal(old self, move) by { cases move }
  claim if fails { identical(self, old self) }
  claim if fails Refusal(reason) { rulebook.is_reason(old self, move, reason) }
  claim if succeeds { rulebook.is_move(old self, move, result, self) } by { cases move }

  match move {
    :set_field(field) => {
      @field = field
      :field_set(field)
    }
    :set_route(route) => {
      @route = route
      :route_set(route)
    }
    :couple(one, other) => @couple(one, other)
    :feed => @haul_right(@field.line, :main)
    :push => if @route.spur is some(spur) { @haul_right(:main, spur) } else { @deliver() }
    :pull => @haul_left(@route.spur else fail Refusal.shed_is_one_way, :main)
    :fetch(tag) => @fetch(tag)
    :decline(number) => @decline(number)
    :set_gate(gate) => {
      @shed.set_gate(gate)
      :gate_set(gate)
    }
  }
}

// Bunches can't pass each other, so only the train that's next to leave a line can be fetched.
fn Yard.fetch(edit self, tag: Tag) -> Event fails Refusal {
  (line, at) = @find(tag) else fail Refusal.no_such_bunch(tag)
  if line is :main { fail Refusal.already_on_main }
  @check_can_haul(line)
  cable = @cable(line)
  @check_room(:main, cable.train_size_at(at))

  if line.field() is some(field) {
    size = cable.bunches.size
    if at < size - cable.right_train_size() {
      fail Refusal.in_the_way(cable.bunches[size - 1].tag())
    }

    @field = field
    @haul_right(line, :main)
  } else {
    if at >= cable.left_train_size() { fail Refusal.in_the_way(cable.bunches[0].tag()) }
    @route = line.route() else panic("every other line is a spur")
    @haul_left(line, :main)
  }
}

fn Yard.decline(edit self, number: Size) -> Event fails Refusal {
  at = @shed.road.find_where(truck => truck.number == number) else fail Refusal.not_on_road(number)
  if @hauls < hauls_to_decline { fail Refusal.too_few_hauls(hauls_to_decline, @hauls) }

  @shed.decline(at)
  @hauls -= hauls_to_decline
  :declined(number)
}

fn Yard.couple(edit self, one: Tag, other: Tag) -> Event fails Refusal {
  (line, one_at) = @find(one) else fail Refusal.no_such_bunch(one)
  (other_line, other_at) = @find(other) else fail Refusal.no_such_bunch(other)
  if line != other_line { fail Refusal.different_cables }

  first = min(one_at, other_at)
  last = max(one_at, other_at)
  @cables[Int(line)].couple(first, last)
  :coupled(@bunches(line)[first..=last])
}

fn Yard.find(self, tag: Tag) -> (Line, Size)? {
  claim every line: Line {
    rulebook.position(@bunches(line), tag)
      == if result is some((found, at)) and found == line { some(Int(at)) } else { none }
  } by {
    tag_is_on_one_line(self, tag)
  }

  for line in Line.all {
    if @bunches(line).find_where(bunch => bunch.tag() == tag) is some(at) { return (line, at) }
  }

  none
}

fn Yard.haul_right(edit self, from: Line, to: Line) -> Event fails Refusal {
  @check_can_haul(from)
  size = @cable(from).right_train_size()
  @check_room(to, size)

  train = @cables[Int(from)].take_right(size)
  @cables[Int(to)].add_left(train)
  @hauls -= 1
  :hauled(train, from, to)
}

fn Yard.haul_left(edit self, from: Line, to: Line) -> Event fails Refusal {
  @check_can_haul(from)
  size = @cable(from).left_train_size()
  @check_room(to, size)

  train = @cables[Int(from)].take_left(size)
  @cables[Int(to)].add_right(train)
  @hauls -= 1
  :hauled(train, from, to)
}

// The train's bunches reach the shed one at a time. The first that fits no order stops at the door,
// and so do those behind it.
fn Yard.deliver(edit self) -> Event fails Refusal {
  claim succeeds == rulebook.can_deliver(old self)
  claim if fails { identical(self, old self) }
  claim if fails Refusal(reason) { rulebook.stops_delivery(old self, reason) }
  claim if succeeds {
    rulebook.is_delivered(old self, self) and @hauls == old @hauls - 1
  }

  claim if succeeds { rulebook.is_unloaded(old self, result, self) }

  @check_can_haul(:main)
  spec can_deliver = rulebook.can_deliver(self)
  spec was = @bunches(:main)
  edit main = @cables[Int(Line.main)]
  var packed = List<Packing>(), turned_away: Bunch? = none
  for _ in 0..main.right_train_size() {
    // What has left the main line so far has been packed, and the first of it was wanted.
    invariant packed.size + main.bunches.size == was.size
    invariant if packed.is_empty() { identical(@shed, old @shed) } else { can_deliver }
    invariant main.bunches == was[..main.bunches.size]
    invariant every at, packing in packed { packing.bunch == was[was.size - 1 - at] }
    invariant rulebook.names_trucks(old self, packed)
    invariant is_packed(old @shed, was[main.bunches.size..], @shed)
    invariant every kind: Kind {
      (old @shed).demand(kind) - @shed.demand(kind)
        == was[main.bunches.size..].count(bunch => bunch.kind() == kind)
    }

    bunch = main.bunches[main.bunches.size - 1]
    truck = @shed.receive(bunch) else {
      if packed.is_empty() { fail Refusal.not_wanted(bunch) }
      turned_away = bunch
      break
    }

    _ = main.take_right(1)
    packed.push(Packing { bunch, truck })
  }

  @hauls -= 1
  :delivered(packed, turned_away)
}

fn Yard.check_can_haul(self, from: Line) fails Refusal {
  if @bunches(from).is_empty() { fail Refusal.empty(from) }
  if @hauls == 0 { fail Refusal.no_hauls }
}

fn Yard.check_room(self, to: Line, train_size: Size) fails Refusal {
  room = @cable(to).room()
  if train_size > room { fail Refusal.no_room(to, room, train_size) }
}

// ## Hours

// What an hour brings, with no help from the crew.
pub type Happening =
  | spoiled(Bunch, Line)
  | picked(Bunch, Line)
  | truck_missed(Truck)
  | truck_joined(Truck)  // It's left waiting on the road.
  | truck_docked(Truck)

pub fn Yard.pass_hour(edit self, arrived: Arrivals) -> List<Happening> {
  claim rulebook.is_hour(old self, arrived, self)

  @hour += 1
  @hauls = min(@hauls + hauls_per_hour, max_hauls)

  var happened = @ripen_all()
  if arrived.pick is some(pick) and @hang(pick) is some(bunch) {
    happened.push(:picked(bunch, pick.field.line))
  }

  for truck in @shed.count_down_docks() { happened.push(:truck_missed(truck)) }
  joined = if arrived.order is some(order) { @shed.join_road(order) } else { none }
  docked = @shed.dock_next()
  if joined is some(truck) and joined != docked { happened.push(:truck_joined(truck)) }
  if docked is some(truck) { happened.push(:truck_docked(truck)) }

  happened
}

fn Yard.ripen_all(edit self) -> List<Happening> {
  claim every line: Line { @bunches(line) == lasting((old self).bunches(line)) }

  var happened = List<Happening>()
  for done, line in Line.all {
    // The cables that are done have ripened, and the rest are untouched.
    invariant every at in 0..done { @cables[at].bunches == lasting((old @cables)[at].bunches) }

    invariant every at in done..6 { @cables[at].bunches == (old @cables)[at].bunches }

    happened.append(@ripen(line).map(bunch => Happening.spoiled(bunch, line)))
  }

  happened
}

// Returns the bunches that spoiled.
fn Yard.ripen(edit self, line: Line) -> List<Bunch> {
  edit cable = @cables[Int(line)]
  spoiled = cable.pass_hour()
  @spoiled += spoiled.size

  // No serial hangs more often than it did, and each that's left hung once.
  prove every serial: Int {
    times_hung(@cables, serial) <= times_hung(old @cables, serial)
  }

  prove every other in @cables {
    every bunch in other.bunches { times_hung(old @cables, bunch.serial) == 1 }
  }

  prove every other in @cables {
    every bunch in other.bunches { times_hung(@cables, bunch.serial) >= 1 }
  }

  spoiled
}

// If the line is full, the pickers leave the bunch on the plant.
fn Yard.hang(edit self, pick: Pick) -> Bunch? {
  // The bunches have aged since the last one was picked.
  proved require every line: Line {
    every bunch in @bunches(line) { @picked - bunch.serial <= bunch.age }
  }

  edit cable = @cables[Int(pick.field.line)]
  if cable.room() == 0 { return none }
  bunch = Bunch { serial: @picked, size: pick.size, age: pick.age }
  cable.add_left([bunch])
  @picked += 1
  bunch
}

// So the tag that a player types always means one bunch.
pub proof fn tags_are_unique(yard: Yard, line: Line, at: Size, other_line: Line, other_at: Size) {
  require at < yard.bunches(line).size and other_at < yard.bunches(other_line).size
  require yard.bunches(line)[at].tag() == yard.bunches(other_line)[other_at].tag()

  claim line == other_line and at == other_at
}

proof fn tag_is_on_one_line(yard: Yard, tag: Tag) {
  claim every line: Line {
    every other: Line {
      line == other
        or rulebook.position(yard.bunches(line), tag) is none
        or rulebook.position(yard.bunches(other), tag) is none
    }
  } by {
    // Two lines that both had the tag would have two bunches with it.
    if rulebook.position(yard.bunches(line), tag) is some(at)
        and rulebook.position(yard.bunches(other), tag) is some(other_at) {
      tags_are_unique(yard, line, at, other, other_at)
    }
  }
}
