// Every sentence that a player is sent, apart from the map, the forecast and the tally, which
// view.stet draws. talk.stet adds the empty line that ends a reply.
import ./bunch { Bunch }
import ./game { Refused }
import ./moves { Event, Move, Packing, Refusal }
import ./shed { Gate }
import ./view { kinds, label, on_road }
import ./yard { Happening, Yard }

// ## Coming and going

pub const greeting: Str = "THE BANANA CABLEWAY\nWhat's your name?"
pub const goodbye: Str = "Goodbye."
pub const server_full: Str = "The server is full. Try again later."
pub const server_stopping: Str = "The server is stopping. The game is saved."

pub fn welcome(name: Str, map: Str) -> Text {
  "Welcome to the crew, {name}. Type help for the rules.\n{map}"
}

// ## Replies

pub const help: Str = """
  Get the bunches that the trucks want to the shed, before the trucks leave.
  07Lg is bunch 7, large (S M L) and green (g green, t turning, r ripe).
  Each stage takes 12 hours, and after ripe comes spoiled. A bunch ages twice as
  fast beside a ripe one, and three times as fast between two. Bunches can't
  pass each other on a cable, so use the dead-end spurs to reorder them.
    feed east|west    haul a field line's first train onto main
    push a|b|c|shed   haul main's first train into a spur, or to the shed
    pull a|b|c        haul the train at a spur's mouth back onto main
    fetch 7           feed or pull bunch 7's train, if no other is in its way
    set east|west|a|b|c|shed   set a switch, for a plain feed, push or pull
    couple 7 9        make one train of bunches 7 through 9, shown as ==
    uncouple 7        free bunch 7 from its neighbors
    decline 5         send truck 5 off the road, for two hauls; it isn't a miss
    gate shut|open    shut or open the gate, for free; no truck docks while shut
    feed; push b      play several moves together, or none if one is refused
    try feed; push b  see what they'd do, and how the bunches would then ripen
    look (l), forecast (f), tally, news on|off, help, quit
  In fetch, couple and uncouple, you can type a bunch as the map shows it: 07Lg.
  A train of any length takes one haul, and the crew gets two more each hour.
  A line that would pack a bunch is refused if another player has played a line
  of moves since your last map. That costs nothing, and you get the new map.
  Up to three trucks wait in line on the road, and one docks each hour if a dock
  is free. Only then is its order open, and its stay starts. To stop, shut the
  gate. Some orders can't be filled, and a docked truck can't be declined, so a
  shut gate keeps the streak only if every docked truck gets filled.
  """

pub fn news_switched(is_on: Bool) -> Str {
  if is_on { "News is on." } else { "News is off." }
}

pub fn trial(happened: [Event], map: Str, forecast: Str) -> Text {
  "Only a trial. This is what would happen:\n{events(happened)}\n{map}\n{forecast}"
}

// A haul says where it went, so the switches are mentioned only if nothing else happened.
pub fn events(happened: [Event]) -> Text {
  notable = happened.filter(event => event is not (:field_set(_) | :route_set(_)))
  (if notable.is_empty() { happened } else { notable }).map(event => sentence(event)).join("\n")
}

fn sentence(event: Event) -> Text {
  match event {
    :field_set(field) => "Set the field switch to {field.name}."
    :route_set(route) => "Set the yard switch to {route.title()}."
    :coupled([bunch]) => "Uncoupled {label(bunch)}."
    :coupled(train) => "Coupled {labels(train)}."
    :hauled(train, from, to) => "Hauled {labels(train)} from {from.title} to {to.title}."
    :delivered(packed, turned_away) => {
      var lines = packed.map(each_packed => packing(each_packed))
      if turned_away is some(bunch) {
        lines.push("No order wants {label(bunch)}, so it stays on main.")
      }

      lines.join("\n")
    }
    :declined(number) => "Declined truck {number}."
    :gate_set(:shut) => "Shut the gate."
    :gate_set(:open) => "Opened the gate."
  }
}

fn packing(packed: Packing) -> Text {
  truck = packed.truck
  rest = if truck.wanted.is_empty() {
    "leaves full. ORDER FILLED!"
  } else {
    "still wants {kinds(truck.wanted)}."
  }

  "Packed {label(packed.bunch)} on truck {truck.number}, which {rest}"
}

fn labels(train: [Bunch]) -> Text { train.map(bunch => label(bunch)).join(" ") }

// ## News

pub const missed_news: Str = "You've missed some news."

// Tells the rest of the crew what a player hauled or declined, or else just their last move, and
// then of the gate if they left it changed. Other moves are free, so a line full of them would
// flood everyone's screen.
pub fn crew_news(name: Str, happened: [Event], gate_before: Gate, gate_after: Gate) -> Text {
  var told = happened.filter(event => event is :hauled(_, _, _) | :delivered(_, _) | :declined(_))
  if told.is_empty() { told.extend(happened.last_items(1)) }

  // If the line's last move was the gate's, it may be there already, and mustn't be told twice.
  gate_event = Event.gate_set(gate_after)
  if gate_after != gate_before and not told.has(gate_event) { told.push(gate_event) }

  sentences = told.map(event => sentence(event)).join("\n")
  sentences.lines().map(line => "{name}: {line}").join("\n")
}

pub fn hour_news(yard: Yard, happened: [Happening]) -> Text {
  var text = "Hour {yard.hour}. Hauls: {yard.hauls}."
  for happening in happened {
    text.add(match happening {
      :spoiled(bunch, line) => " {label(bunch)} spoiled on {line.title}."
      :picked(bunch, line) => " {label(bunch)} was hung on {line.title}."
      :truck_missed(truck) =>
        "\nTruck {truck.number} left without {kinds(truck.wanted)}. Order missed."
      :truck_joined(truck) => "\n{on_road(truck)}."
      :truck_docked(truck) =>
        "\nTruck {truck.number} is here for {truck.hours_left}h and wants {kinds(truck.wanted)}."
    })
  }

  text
}

// ## Refusals

pub const not_a_command: Str = "No: that isn't a command. Try help."
pub const bad_name: Str = "No: a name is 1 to 16 letters or digits."
pub const line_too_long: Str = "No: that line is too long."

pub const too_slow: Str =
  "No: that took too long. You have five minutes to give a name, and 30 seconds to finish a line."

pub const cannot_save: Str = "No: the game can't be saved just now. Nothing moved."

pub const unsure: Text = "Unsure: that may or may not have been saved. "
  + "Wait until another hour has passed, and look before you send it again."

pub fn crew_moved(map: Str) -> Text {
  "No: the crew has moved since your last map. Nothing moved.\n{map}"
}

pub fn refused(line: [Move], why: Refused) -> Text {
  "No: can't {command(line[why.index])}, as {reason(why.reason)}. Nothing moved."
}

// Returns the move as a player would type it.
fn command(move: Move) -> Text {
  match move {
    :set_field(field) => "set {field.name}"
    :set_route(route) => "set {route.name}"
    :couple(one, other) if one == other => "uncouple {one}"
    :couple(one, other) => "couple {one} {other}"
    :feed => "feed"
    :push => "push"
    :pull => "pull"
    :fetch(tag) => "fetch {tag}"
    :decline(number) => "decline {number}"
    :set_gate(gate) => "gate {gate.name}"
  }
}

fn reason(refusal: Refusal) -> Text {
  match refusal {
    :no_hauls => "the winch has no hauls left this hour"
    :no_such_bunch(tag) => "no bunch has the tag {tag}"
    :different_cables => "they hang on different cables"
    :already_on_main => "it's already on main"
    :in_the_way(tag) => "bunch {tag} is in the way"
    :not_wanted(bunch) => "no open order wants {label(bunch)}"
    :shed_is_one_way => "nothing comes back from the shed"
    :empty(line) => "{line.title} is empty"
    :no_room(line, 0, _) => "{line.title} is full"
    :no_room(line, room, needed) => "{line.title} has room for {room} and the train has {needed}"
    :not_on_road(number) => "truck {number} isn't on the road"
    :too_few_hauls(needed, left) => "that takes {needed} hauls and the crew has {left}"
  }
}
