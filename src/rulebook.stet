// What a move and an hour may do to the yard. None of this runs. The code is proved to obey it, so
// it mustn't call the code that plays moves or passes hours.
//
// The rules for the shed, its road and its gate are in shed_rules.stet. What a train is, and how
// bunches ripen, are the spec functions in cable.stet.
import ./arrivals { Arrivals, Pick }
import ./bunch { Bunch, Kind, Tag }
import ./cable { is_linked, lasting, left_train, right_train, train_at }
import ./layout { Line }
import ./moves { Event, Move, Packing, Refusal }
import ./shed { is_declined, is_gate_set, is_hour_at_shed, is_packed, is_served, loaded }
import ./yard { Yard }

// ## Hauls

// A train's way from one cable to another. A push to the shed is a delivery instead.
spec data Haul { from: Line, to: Line }

// The haul that this move asks for. A fetch is the feed or pull that brings its bunch: they follow
// a switch, and it goes to the line where the bunch hangs. The same rules then hold for them all.
spec fn haul_for(yard: Yard, move: Move) -> Haul? {
  match move {
    :feed => Haul { from: yard.field.line, to: :main }
    :push => Haul { from: :main, to: try yard.route.spur }
    :pull => Haul { from: try yard.route.spur, to: :main }
    :fetch(tag) => Haul { from: try line_with(yard, tag), to: :main }
    :set_field(_) | :set_route(_) | :set_gate(_) | :couple(_, _) | :decline(_) => none
  }
}

spec fn line_with(yard: Yard, tag: Int) -> Line? {
  Line.all.first_where(line => position(yard.bunches(line), tag) is not none)
}

pub spec fn position(bunches: [Bunch], tag: Int) -> Int? {
  bunches.find_where(bunch => bunch.serial % 99 + 1 == tag)
}

// Trains leave a spur by its left end, and any other line by its right.
spec fn is_spur(line: Line) -> Bool { line is :spur_a | :spur_b | :spur_c }

// How many bunches are in the train that's next to leave this line.
spec fn next_train(yard: Yard, line: Line) -> Int {
  if is_spur(line) { left_train(yard.bunches(line)) } else { right_train(yard.bunches(line)) }
}

// How many bunches would leave this line before the one at this position.
spec fn ahead_of(yard: Yard, line: Line, at: Int) -> Int {
  if is_spur(line) { at } else { yard.bunches(line).size - 1 - at }
}

// Two runs of bunches on a haul's way, one behind the other, as they hang from left to right.
spec fn along(haul: Haul, behind: [Bunch], ahead: [Bunch]) -> [Bunch] {
  if is_spur(haul.from) { ahead + behind } else { behind + ahead }
}

// The bunch with this tag is in the next train, so it can reach main without passing another.
spec fn is_next_out(yard: Yard, line: Line, tag: Int) -> Bool {
  at = position(yard.bunches(line), tag) else return false
  line is not :main and ahead_of(yard, line, at) < next_train(yard, line)
}

// ## Moves

// Whether the move can be played. Any other is refused.
pub spec fn is_legal(yard: Yard, move: Move) -> Bool {
  opaque
  match move {
    :set_field(_) | :set_route(_) | :set_gate(_) => true
    :couple(one, other) => any line: Line {
      position(yard.bunches(line), one) is not none
        and position(yard.bunches(line), other) is not none
    }
    :push if yard.route is :shed => can_deliver(yard)
    :feed | :push | :pull | :fetch(_) => haul_for(yard, move) is some(haul)
      and can_haul(yard, next_train(yard, haul.from), haul.to)
      and if move is :fetch(tag) { is_next_out(yard, haul.from, tag) }
    :decline(number) => is_on_road(yard, number) and yard.hauls >= 2
  }
}

spec fn is_on_road(yard: Yard, number: Int) -> Bool {
  yard.shed.road.any(truck => truck.number == number)
}

spec fn can_haul(yard: Yard, train_size: Int, to: Line) -> Bool {
  yard.hauls > 0 and train_size > 0 and yard.bunches(to).size + train_size <= to.capacity
}

pub spec fn can_deliver(yard: Yard) -> Bool {
  yard.hauls > 0 and yard.bunches(:main).last() is some(head) and is_wanted(yard, head)
}

spec fn is_wanted(yard: Yard, bunch: Bunch) -> Bool {
  yard.shed.docked.any(truck => truck.wanted.has(bunch.kind()))
}

// What a player is told of a refused move is true of the yard, and is about that move.
pub spec fn is_reason(yard: Yard, move: Move, reason: Refusal) -> Bool {
  opaque
  match move {
    :set_field(_) | :set_route(_) | :set_gate(_) => false
    :couple(one, other) => if reason is :no_such_bunch(tag) {
      (tag == one or tag == other) and not has_tag(yard, tag)
    } else {
      reason is :different_cables and has_tag(yard, one) and has_tag(yard, other)
    }
    :push if yard.route is :shed => stops_delivery(yard, reason)
    :pull if yard.route is :shed => reason is :shed_is_one_way
    :feed | :push | :pull => haul_for(yard, move) is some(haul)
      and stops_haul(yard, haul, next_train(yard, haul.from), reason)
    :fetch(tag) => match haul_for(yard, move) {
      some(haul) => stops_fetch(yard, haul, tag, reason)
      none => reason == :no_such_bunch(tag)
    }
    :decline(number) => if is_on_road(yard, number) {
      reason is :too_few_hauls(2, left) and left == yard.hauls and left < 2
    } else {
      reason == :not_on_road(number)
    }
  }
}

spec fn has_tag(yard: Yard, tag: Int) -> Bool { line_with(yard, tag) is not none }

// The reason is the first of these that's true.
spec fn stops_fetch(yard: Yard, haul: Haul, tag: Int, reason: Refusal) -> Bool {
  bunches = yard.bunches(haul.from)
  at = position(bunches, tag) else return false
  train_size = train_at(bunches, at)
  if haul.from is :main { return reason is :already_on_main }
  if yard.hauls == 0 { return reason is :no_hauls }
  if not can_haul(yard, train_size, haul.to) { return stops_haul(yard, haul, train_size, reason) }

  not is_next_out(yard, haul.from, tag) and any place, bunch in bunches {
    ahead_of(yard, haul.from, place) == 0 and reason == :in_the_way(bunch.tag())
  }
}

spec fn stops_haul(yard: Yard, haul: Haul, train_size: Int, reason: Refusal) -> Bool {
  :no_room(line, room, needed) = reason else return stops_any_haul(yard, haul.from, reason)
  line == haul.to
    and room == line.capacity - yard.bunches(line).size
    and room < needed
    and needed == train_size
}

pub spec fn stops_delivery(yard: Yard, reason: Refusal) -> Bool {
  :not_wanted(bunch) = reason else return stops_any_haul(yard, :main, reason)
  yard.bunches(:main).last() == bunch and not is_wanted(yard, bunch)
}

spec fn stops_any_haul(yard: Yard, from: Line, reason: Refusal) -> Bool {
  (reason is :no_hauls and yard.hauls == 0)
    or (reason == :empty(from) and yard.bunches(from).is_empty())
}

// The move took the yard from `before` to `after`, and was reported as `event`.
pub spec fn is_move(before: Yard, move: Move, event: Event, after: Yard) -> Bool {
  opaque
  keeps_order(before, move, after)
    and is_last_in_first_out(before, move, event, after)
    and is_move_at_shed(before, move, after)
    and does_as_reported(before, move, event, after)
    and sets_switches(before, move, after)
    and after.shed.gate == (if move is :set_gate(gate) { gate } else { before.shed.gate })
    and after.hauls == before.hauls - hauls_for(move)
    and (after.hour, after.picked, after.spoiled) == (before.hour, before.picked, before.spoiled)
}

// A fetch sets one switch, so that a plain feed or pull would make the same haul, and it leaves the
// other alone.
spec fn sets_switches(before: Yard, move: Move, after: Yard) -> Bool {
  match move {
    :set_field(field) => after.field == field and after.route == before.route
    :set_route(route) => after.route == route and after.field == before.field
    :fetch(_) => haul_for(before, move) is some(haul)
      and ((haul_for(after, :feed) == haul and after.route == before.route)
        or (haul_for(after, :pull) == haul and after.field == before.field))
    else => after.field == before.field and after.route == before.route
  }
}

spec fn hauls_for(move: Move) -> Int {
  match move {
    :set_field(_) | :set_route(_) | :set_gate(_) | :couple(_, _) => 0
    :feed | :push | :pull | :fetch(_) => 1
    :decline(_) => 2
  }
}

spec fn is_move_at_shed(before: Yard, move: Move, after: Yard) -> Bool {
  match move {
    :decline(number) => is_declined(before.shed, number, after.shed)
    :set_gate(gate) => is_gate_set(before.shed, gate, after.shed)
    :push if before.route is :shed => is_delivered(before, after)
    else => identical(after.shed, before.shed)
  }
}

// **Order.** No move reorders the bunches on a cable.
spec fn keeps_order(before: Yard, move: Move, after: Yard) -> Bool {
  match move {
    :set_field(_) | :set_route(_) | :decline(_) | :set_gate(_) => after.cables == before.cables
    :couple(_, _) => every line: Line {
      is_in_same_order(before.bunches(line), after.bunches(line))
    }
    :push if before.route is :shed => is_delivered(before, after)
    :feed | :push | :pull | :fetch(_) =>
      haul_for(before, move) is some(haul) and is_shifted(before, haul, after)
  }
}

// **Spurs.** Bunches go in and come out at the same end, so the last one in is the first one out.
spec fn is_last_in_first_out(before: Yard, move: Move, event: Event, after: Yard) -> Bool {
  Haul { from, to } = haul_for(before, move) else return true
  :hauled(train, _, _) = event else return false
  train.size > 0
    and if is_spur(to) { after.bunches(to) == train + before.bunches(to) }
    and if is_spur(from) { before.bunches(from) == train + after.bunches(from) }
}

// Read along the two cables, the same bunches are in the same order as before, and every other
// cable is left alone.
spec fn is_shifted(before: Yard, haul: Haul, after: Yard) -> Bool {
  along(haul, after.bunches(haul.from), after.bunches(haul.to))
      == along(haul, before.bunches(haul.from), before.bunches(haul.to))
    and every line: Line {
      line == haul.from or line == haul.to or after.bunches(line) == before.bunches(line)
    }
}

// Bunches have left from the head of the main line and nowhere else, and each of them has closed
// one open request for its own size and ripeness.
pub spec fn is_delivered(before: Yard, after: Yard) -> Bool {
  was = before.bunches(:main)
  kept = after.bunches(:main)
  kept.size <= was.size
    and kept == was[..kept.size]
    and every line: Line { line is :main or after.bunches(line) == before.bunches(line) }
    and every kind: Kind {
      before.shed.demand(kind) - after.shed.demand(kind)
        == was[kept.size..].count(bunch => bunch.kind() == kind)
    }
    and is_packed(before.shed, was[kept.size..], after.shed)
}

// The same bunches are in the same places, and only their couplings may differ.
spec fn is_in_same_order(before: [Bunch], after: [Bunch]) -> Bool {
  after.size == before.size and every at, was in before {
    after[at] == Bunch { ..was, coupled_to: after[at].coupled_to }
  }
}

// **Trains.** A haul takes one whole train, and the event names the bunches that were moved.
spec fn does_as_reported(before: Yard, move: Move, event: Event, after: Yard) -> Bool {
  match move {
    :set_field(field) => event == :field_set(field)
    :set_route(route) => event == :route_set(route)
    :couple(one, other) => every line: Line {
      is_recoupled(before.bunches(line), one, other, event, after.bunches(line))
    }
    :push if before.route is :shed => is_unloaded(before, event, after)
    :feed | :push | :pull | :fetch(_) => haul_for(before, move) is some(haul)
      and is_hauled(before, haul, event, after)
      and if move is :fetch(tag) { is_next_out(before, haul.from, tag) }
    :decline(number) => event == :declined(number)
    :set_gate(gate) => event == :gate_set(gate)
  }
}

// If both tags are on this cable, they're now the ends of a train, and other couplings are as they
// were.
spec fn is_recoupled(before: [Bunch], one: Int, other: Int, event: Event, after: [Bunch]) -> Bool {
  one_at = position(before, one) else return after == before
  other_at = position(before, other) else return after == before
  first = min(one_at, other_at)
  last = max(one_at, other_at)
  after.size == before.size
    and event is :coupled(train)
    and train == after[first..last + 1]
    and every at in 0..before.size {
      if first <= at < last {
        is_linked(after, at)
      } else if at == first - 1 or at == last {
        after[at].coupled_to is none
      } else {
        after[at] == before[at]
      }
    }
}

spec fn is_hauled(before: Yard, haul: Haul, event: Event, after: Yard) -> Bool {
  event is :hauled(train, from, to)
    and (from, to) == (haul.from, haul.to)
    and train.size == next_train(before, from)
    and after.bunches(to) == along(haul, train, before.bunches(to))
}

// The first train is unloaded from its head, to its end or to a bunch that no order wants.
pub spec fn is_unloaded(before: Yard, event: Event, after: Yard) -> Bool {
  :delivered(packed, turned_away) = event else return false
  was = before.bunches(:main)
  kept = after.bunches(:main)
  packed.size == was.size - kept.size
    and every at, packing in packed { packing.bunch == was[was.size - 1 - at] }
    and names_trucks(before, packed)
    and match turned_away {
      none => packed.size == right_train(was)
      some(bunch) =>
        packed.size < right_train(was) and kept.last() == bunch and not is_wanted(after, bunch)
    }
}

// Each bunch is reported with the truck that got it, once those ahead of it had been packed.
pub spec fn names_trucks(before: Yard, packed: [Packing]) -> Bool {
  was = before.bunches(:main)
  packed.size <= was.size and every at, packing in packed {
    is_served(loaded(before.shed.docked, was[was.size - at..]), packing.bunch.kind(), packing.truck)
  }
}

// ## Lines of moves

// Each of these moves was legal in its turn, was played, and was reported by its event. Nothing
// else happened between `before` and `after`.
pub spec fn is_line(before: Yard, line: [Move], events: [Event], after: Yard) -> Bool {
  claim if result { after.hour == before.hour }

  if events.size != line.size { return false }
  if line.is_empty() { return identical(after, before) }
  last = line.size - 1
  any between: Yard {
    is_line(before, line[..last], events[..last], between)
      and is_legal(between, line[last])
      and is_move(between, line[last], events[last], after)
  }
}

// The moves before `index` can be played, and then the one there is illegal, for this reason.
pub spec fn is_stuck_at(before: Yard, line: [Move], index: Int, reason: Refusal) -> Bool {
  0 <= index < line.size and any reached: Yard {
    not is_legal(reached, line[index])
      and is_reason(reached, line[index], reason)
      and any events: List<Event> { is_line(before, line[..index], events, reached) }
  }
}

// The whole line can be played, and that would pack a bunch.
pub spec fn would_pack(before: Yard, line: [Move]) -> Bool {
  any after: Yard {
    after.shed.packed != before.shed.packed
      and any events: List<Event> { is_line(before, line, events, after) }
  }
}

// ## Hours

// An hour ages each cable's bunches, takes the spoiled ones off and leaves the rest in order. The
// only bunch that it adds is the one that was picked, if there's room.
pub spec fn is_hour(before: Yard, arrived: Arrivals, after: Yard) -> Bool {
  is_hour_at_shed(before.shed, arrived.order, after.shed)
    and every line: Line {
      after.bunches(line) == newly_hung(before, arrived.pick, line) + lasting(before.bunches(line))
    }
    and after.hour == before.hour + 1
    and after.hauls == min(before.hauls + 2, 12)
    and (after.field, after.route, after.shed.gate)
      == (before.field, before.route, before.shed.gate)
    and after.picked
      == before.picked + Line.all.sum(line => newly_hung(before, arrived.pick, line).size)
}

// What the pickers add to the back of this line in the coming hour.
spec fn newly_hung(before: Yard, pick: Pick?, line: Line) -> [Bunch] {
  brought = pick else return []
  if brought.field.line != line or lasting(before.bunches(line)).size >= line.capacity { return [] }

  [Bunch { serial: before.picked, size: brought.size, age: brought.age }]
}

// ## What must never happen
// These check the rules above, from the players' side.

spec fn is_hanging(yard: Yard, serial: Int) -> Bool {
  any line: Line {
    any bunch in yard.bunches(line) { bunch.serial == serial }
  }
}

spec fn has_fruit(yard: Yard, fruit: Bunch) -> Bool {
  any line: Line {
    any bunch in yard.bunches(line) {
      (bunch.serial, bunch.size, bunch.age) == (fruit.serial, fruit.size, fruit.age)
    }
  }
}

// No move makes a bunch, brings one back, or changes its size or age.
pub proof fn moves_make_no_fruit(before: Yard, move: Move, event: Event, after: Yard) {
  require is_move(before, move, event, after)

  claim every line: Line {
    every bunch in after.bunches(line) { has_fruit(before, bunch) }
  }
}

// A fetch gets the player their bunch for one haul, and takes nothing from any other line.
pub proof fn a_fetch_brings_its_bunch(before: Yard, tag: Tag, event: Event, after: Yard) {
  require is_move(before, :fetch(tag), event, after)

  claim after.hauls == before.hauls - 1
  claim position(after.bunches(:main), tag) is not none
  claim every line: Line {
    line is :main
      or position(before.bunches(line), tag) is not none
      or after.bunches(line) == before.bunches(line)
  }
}

// No hour brings back a bunch that was packed or has spoiled.
pub proof fn hours_bring_nothing_back(before: Yard, arrived: Arrivals, after: Yard) {
  require is_hour(before, arrived, after)

  claim every line: Line {
    every bunch in after.bunches(line) {
      bunch.serial == before.picked or is_hanging(before, bunch.serial)
    }
  }
}

spec fn is_docked(yard: Yard, number: Int) -> Bool {
  yard.shed.docked.any(truck => truck.number == number)
}

// No move docks a truck, brings one back, or changes one on the road, so nothing is packed for it.
// Only the truck that's named in a decline leaves the road.
pub proof fn moves_leave_the_road_alone(before: Yard, move: Move, event: Event, after: Yard) {
  require is_move(before, move, event, after)

  claim every truck in after.shed.docked { is_docked(before, truck.number) }
  claim every truck in after.shed.road { before.shed.road.has(truck) }
  claim every truck in before.shed.road {
    after.shed.road.has(truck) == (move != :decline(truck.number))
  }
}

// No hour drops a truck from the road, changes its wants or its stay, or brings back one that left.
pub proof fn hours_keep_the_roads_promises(before: Yard, arrived: Arrivals, after: Yard) {
  require is_hour(before, arrived, after)

  claim every truck in before.shed.road {
    after.shed.road.has(truck) or after.shed.docked.has(truck)
  }

  claim every truck in after.shed.road {
    before.shed.road.has(truck) or truck.number > before.shed.orders
  }

  claim every truck in after.shed.docked {
    is_docked(before, truck.number)
      or before.shed.road.has(truck)
      or truck.number > before.shed.orders
  }
}

// No truck docks through a shut gate, so with the docks empty, no hour can end the streak.
pub proof fn a_shut_gate_keeps_the_streak(before: Yard, arrived: Arrivals, after: Yard) {
  require is_hour(before, arrived, after) and before.shed.gate is :shut

  claim after.shed.gate is :shut
  claim every truck in after.shed.docked { is_docked(before, truck.number) }
  claim if before.shed.docked.is_empty() {
    (after.shed.streak, after.shed.missed) == (before.shed.streak, before.shed.missed)
  }
}

// A docked truck can't be declined, and the gate doesn't hold it. So an hour keeps the streak just
// when no docked truck's time is up.
pub proof fn an_unfilled_truck_ends_the_streak(before: Yard, arrived: Arrivals, after: Yard) {
  require is_hour(before, arrived, after)

  claim every truck in before.shed.docked { not is_legal(before, :decline(truck.number)) }
  claim after.shed.streak
    == if before.shed.docked.any(truck => truck.hours_left == 1) { 0 } else { before.shed.streak }
}
