// What players can do to the yard, what comes of it, and why it may be refused.
import ./bunch { Bunch, Tag }
import ./layout { Field, Line, Route }
import ./shed { Gate, Truck }

pub type Move =
  | set_field(Field)  // Chooses the field line that feeds the main line.
  | set_route(Route)  // Chooses where the main line leads.
  | couple(Tag, Tag)  // Makes one train of these bunches and those between them.
  | feed              // Hauls a train from the field line onto the main line.
  | push              // Hauls a train from the main line along its route.
  | pull              // Hauls a train from the spur back onto the main line.
  | fetch(Tag)        // Hauls this bunch's train onto the main line, and sets its line's switch.
  | decline(Size)     // Sends the truck with this number off the road.
  | set_gate(Gate)    // Chooses whether trucks can dock.

pub type Event =
  | field_set(Field)
  | route_set(Route)
  | coupled(train: List<Bunch>)
  | hauled(train: List<Bunch>, from: Line, to: Line)
  | delivered(packed: List<Packing>, turned_away: Bunch?)
  | declined(number: Size)
  | gate_set(Gate)

// `truck` is as it was once the bunch was on it.
pub data Packing { bunch: Bunch, truck: Truck }

pub type Refusal =
  | no_hauls
  | empty(Line)
  | no_room(line: Line, room: Size, needed: Size)
  | no_such_bunch(Tag)
  | different_cables
  | already_on_main
  | in_the_way(Tag)
  | not_wanted(Bunch)
  | shed_is_one_way
  | not_on_road(number: Size)
  | too_few_hauls(needed: Size, left: Size)
