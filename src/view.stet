// Draws the game as plain ASCII, within 80 columns. No drawing has an empty line, since that ends
// a reply.
import ./bunch { Bunch, Kind }
import ./layout { Field, Line, Route }
import ./yard { max_hauls, Yard }

pub fn look(yard: Yard) -> Text {
  var rows: List<Text> = ["Hour {yard.hour}. Hauls: {yard.hauls} of {max_hauls}."]
  for field in Field.all {
    switch = if field == yard.field { "> main" } else { "|" }
    rows.push("  {field.line.title.pad_end(6)}   {draw_cable(yard, field.line)}{switch}")
  }

  rows.push("  main    >{draw_cable(yard, :main)}> {yard.route.spur.title}")
  for route in Route.all {
    switch = if route == yard.route { ">" } else { " " }
    rows.push("  {route.spur.title}  {switch}{draw_cable(yard, route.spur)}]")
  }

  for truck in yard.shed.trucks {
    rows.push(
      "  Truck {truck.number} leaves in {truck.hours_left}h and wants {kinds(truck.wanted)}"
    )
  }

  rows.join("\n")
}

// Bunches hang at the right of their cable, and each dot is room for one more.
fn draw_cable(yard: Yard, line: Line) -> Text {
  cable = yard.cable(line)
  var drawing = "--" + "-.----".repeat(cable.room())
  for at, bunch in cable.bunches {
    drawing.add(label(bunch))
    drawing.add(if cable.is_coupled(at) { "==" } else { "--" })
  }

  drawing
}

pub fn label(bunch: Bunch) -> Text { "{bunch.tag().zero_pad(2)}{code(bunch.kind())}" }

pub fn kinds(wanted: [Kind]) -> Text { wanted.map(kind => code(kind)).join(" ") }

fn code(kind: Kind) -> Text { "{kind.size.letter}{kind.ripeness.letter}" }

pub fn tally(yard: Yard) -> Text {
  """
    Orders: {yard.shed.missed} missed, {yard.shed.trucks.size} open.
    Bunches: {yard.picked} picked = {yard.hanging()} hanging + {yard.spoiled} spoiled.
    """
}
