// Draws the game as plain ASCII, within 80 columns. No drawing has an empty line, since that ends
// a reply.
import ./bunch { Bunch, Kind }
import ./forecast { Outlook }
import ./layout { Field, Line, Route }
import ./yard { max_hauls, Yard }

pub fn look(yard: Yard) -> Text {
  score = "Orders filled: {yard.shed.filled}, with {yard.shed.streak} in a row."
  var rows: List<Text> = ["Hour {yard.hour}. Hauls: {yard.hauls} of {max_hauls}. {score}"]
  for field in Field.all {
    switch = if field == yard.field { "> main" } else { "|" }
    rows.push("  {field.line.title.pad_end(6)}   {draw_cable(yard, field.line)}{switch}")
  }

  rows.push("  main    >{draw_cable(yard, :main)}> {yard.route.title()}")
  for route in Route.all {
    spur = route.spur else continue
    switch = if route == yard.route { ">" } else { " " }
    rows.push("  {spur.title}  {switch}{draw_cable(yard, spur)}]")
  }

  for truck in yard.shed.trucks {
    rows.push(
      "  Truck {truck.number} leaves in {truck.hours_left}h and wants {kinds(truck.wanted)}"
    )
  }

  rows.join("\n")
}

// Bunches hang at the right of their cable, and each dot is room for one more.
fn draw_cable(yard: Yard, line: Line) -> Text {
  cable = yard.cable(line)
  var drawing = "--" + "-.----".repeat(cable.room())
  for at, bunch in cable.bunches {
    drawing.add(label(bunch))
    drawing.add(if cable.is_coupled(at) { "==" } else { "--" })
  }

  drawing
}

pub fn label(bunch: Bunch) -> Text { "{bunch.tag().zero_pad(2)}{code(bunch.kind())}" }

pub fn kinds(wanted: [Kind]) -> Text { wanted.map(kind => code(kind)).join(" ") }

fn code(kind: Kind) -> Text { "{kind.size.letter}{kind.ripeness.letter}" }

// Each column is an hour, so a truck's row shows which ripenesses it will still be there for.
pub fn forecast(yard: Yard, outlooks: [Outlook]) -> Text {
  var rows: List<Text> = [
    "If nobody hauls (g green, t turning, r ripe, x spoiled):",
    "  hours ahead  0    5    10   15   20   25   30   35",
  ]
  for outlook in outlooks {
    strip = outlook.hours.map(ripeness => ripeness.letter).join("")
    rows.push("  {outlook.line.title.pad_end(6)} {label(outlook.bunch)}  {strip}")
  }

  for truck in yard.shed.trucks {
    title = "truck {truck.number}"
    rows.push("  {title.pad_end(12)} {"#".repeat(truck.hours_left)} {kinds(truck.wanted)}")
  }

  rows.join("\n")
}

pub fn tally(yard: Yard) -> Text {
  shed = yard.shed
  fates = "{yard.hanging()} hanging + {shed.packed} packed + {yard.spoiled} spoiled"
  """
    Orders: {shed.filled} filled, {shed.missed} missed, {shed.trucks.size} open.
    Filled in a row: {shed.streak}. The crew's best: {shed.best_streak}.
    Bunches: {yard.picked} picked = {fates}.
    """
}
