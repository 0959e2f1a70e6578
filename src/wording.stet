// Puts what has happened, and what was refused, into sentences.
import ./bunch { Bunch }
import ./game { Refused }
import ./moves { Event, Move, Refusal }
import ./view { label }

// A haul says where it went, so the switches are mentioned only if nothing else happened.
pub fn events(happened: [Event]) -> Text {
  notable = happened.filter(event => event is not (:field_set(_) | :route_set(_)))
  (if notable.is_empty() { happened } else { notable }).map(event => sentence(event)).join("\n")
}

fn sentence(event: Event) -> Text {
  match event {
    :field_set(field) => "Set the field switch to {field.name}."
    :route_set(route) => "Set the yard switch to {route.spur.title}."
    :coupled([bunch]) => "Uncoupled {label(bunch)}."
    :coupled(train) => "Coupled {labels(train)}."
    :hauled(train, from, to) => "Hauled {labels(train)} from {from.title} to {to.title}."
  }
}

fn labels(train: [Bunch]) -> Text { train.map(bunch => label(bunch)).join(" ") }

pub fn refused(line: [Move], why: Refused) -> Text {
  rest = if line.size > 1 { " None of the line was played." } else { "" }
  "No: can't {command(line[why.index])}, as {reason(why.reason)}.{rest}"
}

// Returns the move as a player would type it.
fn command(move: Move) -> Text {
  match move {
    :set_field(field) => "set {field.name}"
    :set_route(route) => "set {route.name}"
    :couple(one, other) if one == other => "uncouple {one}"
    :couple(one, other) => "couple {one} {other}"
    :feed => "feed"
    :push => "push"
    :pull => "pull"
  }
}

fn reason(refusal: Refusal) -> Text {
  match refusal {
    :no_hauls => "the winch has no hauls left this hour"
    :no_such_bunch(tag) => "no bunch has the tag {tag}"
    :different_cables => "they hang on different cables"
    :empty(line) => "{line.title} is empty"
    :no_room(line, 0, _) => "{line.title} is full"
    :no_room(line, room, needed) => "{line.title} has room for {room} and the train has {needed}"
  }
}
