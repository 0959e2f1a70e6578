// What a move and an hour may do to the yard. None of this runs. The code is proved to obey it, so
// it mustn't call the code that plays moves or passes hours.
import ./arrivals { Arrivals, Pick }
import ./bunch { Bunch, Kind, Tag }
import ./cable { is_linked, lasting, left_train, right_train, train_at }
import ./layout { Line }
import ./moves { Event, Move, Packing, Refusal }
import ./shed { is_declined, is_gate_set, is_hour_at_shed, is_packed, is_served, loaded }
import ./yard { Yard }

// ## Moves

// Whether the move can be played. Any other is refused.
pub spec fn is_legal(yard: Yard, move: Move) -> Bool {
  opaque
  match move {
    :set_field(_) | :set_route(_) | :set_gate(_) => true
    :couple(one, other) => any line: Line {
      position(yard.bunches(line), one) is not none
        and position(yard.bunches(line), other) is not none
    }
    :feed => can_haul(yard, right_train(yard.bunches(yard.field.line)), :main)
    :push => match yard.route.spur {
      some(spur) => can_haul(yard, right_train(yard.bunches(:main)), spur)
      none => can_deliver(yard)
    }
    :pull => yard.route.spur is some(spur) and can_haul(yard, left_train(yard.bunches(spur)), :main)
    :fetch(tag) => any line: Line {
      is_next_out(yard, line, tag) and can_haul(yard, next_train(yard, line), :main)
    }
    :decline(number) => is_on_road(yard, number) and yard.hauls >= 2
  }
}

spec fn is_field_line(line: Line) -> Bool { line is :east | :west }

// How many bunches are in the train that's next to leave this field line or spur.
spec fn next_train(yard: Yard, line: Line) -> Int {
  if is_field_line(line) { right_train(yard.bunches(line)) } else { left_train(yard.bunches(line)) }
}

// The bunch with this tag is in that train, so it can reach main without passing another.
spec fn is_next_out(yard: Yard, line: Line, tag: Int) -> Bool {
  at = position(yard.bunches(line), tag) else return false
  ahead = if is_field_line(line) { yard.bunches(line).size - 1 - at } else { at }
  line is not :main and ahead < next_train(yard, line)
}

spec fn is_on_road(yard: Yard, number: Int) -> Bool {
  yard.shed.road.any(truck => truck.number == number)
}

spec fn can_haul(yard: Yard, train_size: Int, to: Line) -> Bool {
  yard.hauls > 0 and train_size > 0 and yard.bunches(to).size + train_size <= to.capacity
}

pub spec fn can_deliver(yard: Yard) -> Bool {
  yard.hauls > 0 and yard.bunches(:main).last() is some(head) and is_wanted(yard, head)
}

spec fn is_wanted(yard: Yard, bunch: Bunch) -> Bool {
  yard.shed.trucks.any(truck => truck.wanted.has(bunch.kind()))
}

// What a player is told of a refused move is true of the yard, and is about that move.
pub spec fn is_reason(yard: Yard, move: Move, reason: Refusal) -> Bool {
  opaque
  match move {
    :set_field(_) | :set_route(_) | :set_gate(_) => false
    :couple(one, other) => if reason is :no_such_bunch(tag) {
      (tag == one or tag == other) and not has_tag(yard, tag)
    } else {
      reason is :different_cables and has_tag(yard, one) and has_tag(yard, other)
    }
    :feed =>
      stops_haul(yard, yard.field.line, right_train(yard.bunches(yard.field.line)), :main, reason)
    :push => match yard.route.spur {
      some(spur) => stops_haul(yard, :main, right_train(yard.bunches(:main)), spur, reason)
      none => stops_delivery(yard, reason)
    }
    :pull => match yard.route.spur {
      some(spur) => stops_haul(yard, spur, left_train(yard.bunches(spur)), :main, reason)
      none => reason is :shed_is_one_way
    }
    :fetch(tag) => if has_tag(yard, tag) {
      any line: Line { stops_fetch(yard, line, tag, reason) }
    } else {
      reason == :no_such_bunch(tag)
    }
    :decline(number) => if is_on_road(yard, number) {
      reason is :too_few_hauls(2, left) and left == yard.hauls and left < 2
    } else {
      reason == :not_on_road(number)
    }
  }
}

spec fn has_tag(yard: Yard, tag: Int) -> Bool {
  any line: Line { position(yard.bunches(line), tag) is not none }
}

// The bunch hangs on this line, and the reason is the first of these that's true.
spec fn stops_fetch(yard: Yard, line: Line, tag: Int, reason: Refusal) -> Bool {
  bunches = yard.bunches(line)
  at = position(bunches, tag) else return false
  train_size = train_at(bunches, at)
  if line is :main { return reason is :already_on_main }
  if yard.hauls == 0 { return reason is :no_hauls }
  if not can_haul(yard, train_size, :main) {
    return stops_haul(yard, line, train_size, :main, reason)
  }

  first_out = if is_field_line(line) { bunches.last() } else { bunches.first() }
  not is_next_out(yard, line, tag)
    and first_out is some(bunch)
    and reason == :in_the_way(bunch.tag())
}

spec fn stops_haul(yard: Yard, from: Line, train_size: Int, to: Line, reason: Refusal) -> Bool {
  :no_room(line, room, needed) = reason else return stops_any_haul(yard, from, reason)
  line == to
    and room == to.capacity - yard.bunches(to).size
    and room < needed
    and needed == train_size
}

pub spec fn stops_delivery(yard: Yard, reason: Refusal) -> Bool {
  :not_wanted(bunch) = reason else return stops_any_haul(yard, :main, reason)
  yard.bunches(:main).last() == bunch and not is_wanted(yard, bunch)
}

spec fn stops_any_haul(yard: Yard, from: Line, reason: Refusal) -> Bool {
  (reason is :no_hauls and yard.hauls == 0)
    or (reason == :empty(from) and yard.bunches(from).is_empty())
}

pub spec fn position(bunches: [Bunch], tag: Int) -> Int? {
  bunches.find_where(bunch => bunch.serial % 99 + 1 == tag)
}

// The move took the yard from `before` to `after`, and was reported as `event`.
pub spec fn is_move(before: Yard, move: Move, event: Event, after: Yard) -> Bool {
  opaque
  keeps_order(before, move, event, after)
    and is_last_in_first_out(before, move, event, after)
    and is_move_at_shed(before, move, after)
    and does_as_reported(before, move, event, after)
    and sets_switches(before, move, event, after)
    and after.shed.gate == (if move is :set_gate(gate) { gate } else { before.shed.gate })
    and after.hauls == before.hauls - hauls_for(move)
    and (after.hour, after.picked, after.spoiled) == (before.hour, before.picked, before.spoiled)
}

// A fetch sets the switch of the line that it hauls from, and leaves the other alone.
spec fn sets_switches(before: Yard, move: Move, event: Event, after: Yard) -> Bool {
  match move {
    :set_field(field) => after.field == field and after.route == before.route
    :set_route(route) => after.route == route and after.field == before.field
    :fetch(_) => event is :hauled(_, from, _)
      and if is_field_line(from) {
        after.field.line == from and after.route == before.route
      } else {
        after.route.spur == from and after.field == before.field
      }
    else => after.field == before.field and after.route == before.route
  }
}

spec fn hauls_for(move: Move) -> Int {
  match move {
    :set_field(_) | :set_route(_) | :set_gate(_) | :couple(_, _) => 0
    :feed | :push | :pull | :fetch(_) => 1
    :decline(_) => 2
  }
}

spec fn is_move_at_shed(before: Yard, move: Move, after: Yard) -> Bool {
  match move {
    :decline(number) => is_declined(before.shed, number, after.shed)
    :set_gate(gate) => is_gate_set(before.shed, gate, after.shed)
    :push if before.route is :shed => is_delivered(before, after)
    else => identical(after.shed, before.shed)
  }
}

// **Order.** No move reorders the bunches on a cable.
spec fn keeps_order(before: Yard, move: Move, event: Event, after: Yard) -> Bool {
  match move {
    :set_field(_) | :set_route(_) | :decline(_) | :set_gate(_) => after.cables == before.cables
    :couple(_, _) => every line: Line {
      is_in_same_order(before.bunches(line), after.bunches(line))
    }
    :feed => is_shifted(before, after, before.field.line, :main)
    :push | :pull => match before.route.spur {
      some(spur) => is_shifted(before, after, :main, spur)
      none => is_delivered(before, after)
    }
    :fetch(_) => event is :hauled(_, from, _)
      and if is_field_line(from) {
        is_shifted(before, after, from, :main)
      } else {
        is_shifted(before, after, :main, from)
      }
  }
}

// **Spurs.** Bunches go in and come out at the same end, so the last one in is the first one out.
spec fn is_last_in_first_out(before: Yard, move: Move, event: Event, after: Yard) -> Bool {
  spur = after.route.spur else return move is not :pull
  match move {
    :push => event is :hauled(train, _, _)
      and train.size > 0
      and after.bunches(spur) == train + before.bunches(spur)
    :pull => event is :hauled(train, _, _)
      and train.size > 0
      and before.bunches(spur) == train + after.bunches(spur)
    :fetch(_) => event is :hauled(train, from, _)
      and (from != spur or before.bunches(spur) == train + after.bunches(spur))
    :set_field(_) | :set_route(_) | :couple(_, _) | :feed | :decline(_) | :set_gate(_) => true
  }
}

// Read along the two cables, the same bunches are in the same order as before, and every other
// cable is left alone.
spec fn is_shifted(before: Yard, after: Yard, left: Line, right: Line) -> Bool {
  after.bunches(left) + after.bunches(right) == before.bunches(left) + before.bunches(right)
    and every line: Line {
      line == left or line == right or after.bunches(line) == before.bunches(line)
    }
}

// Bunches have left from the head of the main line and nowhere else, and each of them has closed
// one open request for its own size and ripeness.
pub spec fn is_delivered(before: Yard, after: Yard) -> Bool {
  was = before.bunches(:main)
  kept = after.bunches(:main)
  kept.size <= was.size
    and kept == was[..kept.size]
    and every line: Line { line is :main or after.bunches(line) == before.bunches(line) }
    and every kind: Kind {
      before.shed.demand(kind) - after.shed.demand(kind)
        == was[kept.size..].count(bunch => bunch.kind() == kind)
    }
    and is_packed(before.shed, was[kept.size..], after.shed)
}

// The same bunches are in the same places, and only their couplings may differ.
spec fn is_in_same_order(before: [Bunch], after: [Bunch]) -> Bool {
  after.size == before.size and every at, was in before {
    after[at] == Bunch { ..was, coupled_to: after[at].coupled_to }
  }
}

// **Trains.** A haul takes one whole train, and the event names the bunches that were moved.
spec fn does_as_reported(before: Yard, move: Move, event: Event, after: Yard) -> Bool {
  match move {
    :set_field(field) => event == :field_set(field)
    :set_route(route) => event == :route_set(route)
    :couple(one, other) => every line: Line {
      is_recoupled(before.bunches(line), one, other, event, after.bunches(line))
    }
    :feed => is_hauled_right(before, before.field.line, :main, event, after)
    :push => match before.route.spur {
      some(spur) => is_hauled_right(before, :main, spur, event, after)
      none => is_unloaded(before, event, after)
    }
    :pull => before.route.spur is some(spur)
      and event is :hauled(train, from, :main)
      and from == spur
      and train.size == left_train(before.bunches(spur))
    :fetch(tag) => event is :hauled(train, from, :main)
      and is_next_out(before, from, tag)
      and train.size == next_train(before, from)
      and after.bunches(:main)
        == if is_field_line(from) {
          train + before.bunches(:main)
        } else {
          before.bunches(:main) + train
        }
    :decline(number) => event == :declined(number)
    :set_gate(gate) => event == :gate_set(gate)
  }
}

// If both tags are on this cable, they're now the ends of a train, and other couplings are as they
// were.
spec fn is_recoupled(before: [Bunch], one: Int, other: Int, event: Event, after: [Bunch]) -> Bool {
  one_at = position(before, one) else return after == before
  other_at = position(before, other) else return after == before
  first = min(one_at, other_at)
  last = max(one_at, other_at)
  after.size == before.size
    and event is :coupled(train)
    and train == after[first..last + 1]
    and every at in 0..before.size {
      if first <= at < last {
        is_linked(after, at)
      } else if at == first - 1 or at == last {
        after[at].coupled_to is none
      } else {
        after[at] == before[at]
      }
    }
}

spec fn is_hauled_right(before: Yard, left: Line, right: Line, event: Event, after: Yard) -> Bool {
  event is :hauled(train, from, to)
    and (from, to) == (left, right)
    and train.size == right_train(before.bunches(left))
    and after.bunches(right) == train + before.bunches(right)
}

// The first train is unloaded from its head, to its end or to a bunch that no order wants.
pub spec fn is_unloaded(before: Yard, event: Event, after: Yard) -> Bool {
  :delivered(packed, turned_away) = event else return false
  was = before.bunches(:main)
  kept = after.bunches(:main)
  packed.size == was.size - kept.size
    and every at, packing in packed { packing.bunch == was[was.size - 1 - at] }
    and names_trucks(before, packed)
    and match turned_away {
      none => packed.size == right_train(was)
      some(bunch) =>
        packed.size < right_train(was) and kept.last() == bunch and not is_wanted(after, bunch)
    }
}

// Each bunch is reported with the truck that got it, once those ahead of it had been packed.
pub spec fn names_trucks(before: Yard, packed: [Packing]) -> Bool {
  was = before.bunches(:main)
  packed.size <= was.size and every at, packing in packed {
    is_served(loaded(before.shed.trucks, was[was.size - at..]), packing.bunch.kind(), packing.truck)
  }
}

// ## Lines of moves

// Each of these moves was legal in its turn, was played, and was reported by its event. Nothing
// else happened between `before` and `after`.
pub spec fn is_line(before: Yard, line: [Move], events: [Event], after: Yard) -> Bool {
  claim if result { after.hour == before.hour }

  if events.size != line.size { return false }
  if line.is_empty() { return identical(after, before) }
  last = line.size - 1
  any between: Yard {
    is_line(before, line[..last], events[..last], between)
      and is_legal(between, line[last])
      and is_move(between, line[last], events[last], after)
  }
}

// The moves before `index` can be played, and then the one there is illegal, for this reason.
pub spec fn is_stuck_at(before: Yard, line: [Move], index: Int, reason: Refusal) -> Bool {
  0 <= index < line.size and any reached: Yard {
    not is_legal(reached, line[index])
      and is_reason(reached, line[index], reason)
      and any events: List<Event> { is_line(before, line[..index], events, reached) }
  }
}

// The whole line can be played, and that would pack a bunch.
pub spec fn would_pack(before: Yard, line: [Move]) -> Bool {
  any after: Yard {
    after.shed.packed != before.shed.packed
      and any events: List<Event> { is_line(before, line, events, after) }
  }
}

// ## Hours

// An hour ages each cable's bunches, takes the spoiled ones off and leaves the rest in order. The
// only bunch that it adds is the one that was picked, if there's room.
pub spec fn is_hour(before: Yard, arrived: Arrivals, after: Yard) -> Bool {
  is_hour_at_shed(before.shed, arrived.order, after.shed)
    and every line: Line {
      after.bunches(line) == newly_hung(before, arrived.pick, line) + lasting(before.bunches(line))
    }
    and after.hour == before.hour + 1
    and after.hauls == min(before.hauls + 2, 12)
    and (after.field, after.route, after.shed.gate)
      == (before.field, before.route, before.shed.gate)
    and after.picked
      == before.picked + Line.all.sum(line => newly_hung(before, arrived.pick, line).size)
}

// What the pickers add to the back of this line in the coming hour.
spec fn newly_hung(before: Yard, pick: Pick?, line: Line) -> [Bunch] {
  brought = pick else return []
  if brought.field.line != line or lasting(before.bunches(line)).size >= line.capacity { return [] }

  [Bunch { serial: before.picked, size: brought.size, age: brought.age }]
}

// ## What must never happen
// These check the rules above, from the players' side.

spec fn is_hanging(yard: Yard, serial: Int) -> Bool {
  any line: Line {
    any bunch in yard.bunches(line) { bunch.serial == serial }
  }
}

spec fn has_fruit(yard: Yard, fruit: Bunch) -> Bool {
  any line: Line {
    any bunch in yard.bunches(line) {
      (bunch.serial, bunch.size, bunch.age) == (fruit.serial, fruit.size, fruit.age)
    }
  }
}

// No move makes a bunch, brings one back, or changes its size or age.
pub proof fn moves_make_no_fruit(before: Yard, move: Move, event: Event, after: Yard) {
  require is_move(before, move, event, after)

  claim every line: Line {
    every bunch in after.bunches(line) { has_fruit(before, bunch) }
  }
}

// A fetch gets the player their bunch for one haul, and takes nothing from any other line.
pub proof fn a_fetch_brings_its_bunch(before: Yard, tag: Tag, event: Event, after: Yard) {
  require is_move(before, :fetch(tag), event, after)

  claim after.hauls == before.hauls - 1
  claim position(after.bunches(:main), tag) is not none
  claim every line: Line {
    line is :main
      or position(before.bunches(line), tag) is not none
      or after.bunches(line) == before.bunches(line)
  }
}

// No hour brings back a bunch that was packed or has spoiled.
pub proof fn hours_bring_nothing_back(before: Yard, arrived: Arrivals, after: Yard) {
  require is_hour(before, arrived, after)

  claim every line: Line {
    every bunch in after.bunches(line) {
      bunch.serial == before.picked or is_hanging(before, bunch.serial)
    }
  }
}

spec fn is_docked(yard: Yard, number: Int) -> Bool {
  yard.shed.trucks.any(truck => truck.number == number)
}

// No move docks a truck, brings one back, or changes one on the road, so nothing is packed for it.
// Only the truck that's named in a decline leaves the road.
pub proof fn moves_leave_the_road_alone(before: Yard, move: Move, event: Event, after: Yard) {
  require is_move(before, move, event, after)

  claim every truck in after.shed.trucks { is_docked(before, truck.number) }
  claim every truck in after.shed.road { before.shed.road.has(truck) }
  claim every truck in before.shed.road {
    after.shed.road.has(truck) == (move != :decline(truck.number))
  }
}

// No hour drops a truck from the road, changes its wants or its stay, or brings back one that left.
pub proof fn hours_keep_the_roads_promises(before: Yard, arrived: Arrivals, after: Yard) {
  require is_hour(before, arrived, after)

  claim every truck in before.shed.road {
    after.shed.road.has(truck) or after.shed.trucks.has(truck)
  }

  claim every truck in after.shed.road {
    before.shed.road.has(truck) or truck.number > before.shed.orders
  }

  claim every truck in after.shed.trucks {
    is_docked(before, truck.number)
      or before.shed.road.has(truck)
      or truck.number > before.shed.orders
  }
}

// No truck docks through a shut gate, so with the docks empty, no hour can end the streak.
pub proof fn a_shut_gate_keeps_the_streak(before: Yard, arrived: Arrivals, after: Yard) {
  require is_hour(before, arrived, after) and before.shed.gate is :shut

  claim after.shed.gate is :shut
  claim every truck in after.shed.trucks { is_docked(before, truck.number) }
  claim if before.shed.trucks.is_empty() {
    (after.shed.streak, after.shed.missed) == (before.shed.streak, before.shed.missed)
  }
}

// A docked truck can't be declined, and the gate doesn't hold it. So an hour keeps the streak just
// when no docked truck's time is up.
pub proof fn an_unfilled_truck_ends_the_streak(before: Yard, arrived: Arrivals, after: Yard) {
  require is_hour(before, arrived, after)

  claim every truck in before.shed.trucks { not is_legal(before, :decline(truck.number)) }
  claim after.shed.streak
    == if before.shed.trucks.any(truck => truck.hours_left == 1) { 0 } else { before.shed.streak }
}
