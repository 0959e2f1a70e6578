// Draws the game as plain ASCII, within 80 columns. No drawing has an empty line, since that ends
// a reply.
import ./bunch { Bunch, Kind }
import ./forecast { Outlook, Wait }
import ./layout { Field, Line, Route }
import ./shed { Shed, Truck }
import ./yard { max_hauls, Yard }

const max_strip_hours = 40

// Bunches run from left to right. The track that the switches have set is joined up, and doubles
// back below the field lines and below the main line.
pub fn look(yard: Yard) -> Text {
  score = "Orders filled: {yard.shed.filled}, with {yard.shed.streak} in a row."
  var rows: List<Text> = ["Hour {yard.hour}. Hauls: {yard.hauls} of {max_hauls}. {score}"]
  for field in Field.all {
    exit = if field == yard.field { ">+" } else if Int(field) > Int(yard.field) { " |" } else { "" }
    rows.push(row(field.line.title, "  {draw_cable(yard, field.line)}{exit}"))
  }

  main = draw_cable(yard, :main)
  bend = row("", "+{"-".repeat(main.size + 2)}+")
  rows.extend([bend, row("main", "+>{main}>+"), bend])
  for route in Route.all {
    entry = if route == yard.route {
      "+>"
    } else if Int(route) < Int(yard.route) {
      "| "
    } else {
      "  "
    }

    rows.push(match route.spur {
      some(spur) => row(spur.title, "{entry}{draw_cable(yard, spur)}]")
      none => row("shed", "{entry}{draw_shed(yard.shed)}")
    })
  }

  for truck in yard.shed.docked {
    rows.push(
      "  Truck {truck.number} leaves in {truck.hours_left}h and wants {kinds(truck.wanted)}"
    )
  }

  for truck in yard.shed.road { rows.push("  {on_road(truck)}") }

  rows.join("\n")
}

pub fn on_road(truck: Truck) -> Text {
  terms = "will stay {truck.hours_left}h and wants {kinds(truck.wanted)}"
  "Truck {truck.number} is on the road, {terms}"
}

fn row(title: Str, drawing: Str) -> Text { "  {title.pad_end(6)} {drawing}" }

// Bunches hang at the right of their cable, and each "o" is room for one more.
fn draw_cable(yard: Yard, line: Line) -> Text {
  cable = yard.cable(line)
  var drawing = "--" + "-o----".repeat(cable.room())
  for at, bunch in cable.bunches {
    drawing.add(label(bunch))
    drawing.add(if cable.is_coupled(at) { "==" } else { "--" })
  }

  drawing
}

fn draw_shed(shed: Shed) -> Text {
  gate = if shed.gate is :shut { " gate shut" } else { "" }
  "--[ {shed.docked.size.with_noun("truck", "trucks")} ]{gate}"
}

pub fn label(bunch: Bunch) -> Text { "{bunch.tag().zero_pad(2)}{code(bunch.kind())}" }

pub fn kinds(wanted: [Kind]) -> Text { wanted.map(kind => code(kind)).join(" ") }

fn code(kind: Kind) -> Text { "{kind.size.letter}{kind.ripeness.letter}" }

// Each column is an hour, so a truck's row shows which ripenesses it will still be there for.
pub fn forecast(docked: [Truck], waits: [Wait], outlooks: [Outlook]) -> Text {
  var rows: List<(Text, Text)> = [("hours ahead", "0    5    10   15   20   25   30   35")]
  for outlook in outlooks {
    strip = outlook.hours.map(ripeness => ripeness.letter).join("")
    rows.push(("{outlook.line.title.pad_end(6)} {label(outlook.bunch)}", strip))
  }

  for truck in docked { rows.push(truck_row(truck, wait: 0)) }

  // A truck behind a shut gate waits for as long as a strip can show.
  for wait in waits {
    rows.push(truck_row(wait.truck, wait.hours else max_strip_hours))
  }

  var width = 12
  for (title, _) in rows { width = max(width, title.size) }

  chart = rows.map(((title, strip)) => "  {title.pad_end(width)} {strip}").join("\n")
  "If nobody hauls (g green, t turning, r ripe, x spoiled):\n{chart}"
}

// Returns the row's title and the rest of it, for a truck that docks in `wait` hours.
fn truck_row(truck: Truck, wait: Size) -> (Text, Text) {
  var strip = ".".repeat(wait) + "#".repeat(truck.hours_left)
  if strip.size > max_strip_hours { strip = "{strip[..max_strip_hours]}>" }
  ("truck {truck.number}", "{strip} {kinds(truck.wanted)}")
}

pub fn tally(yard: Yard) -> Text {
  shed = yard.shed
  gone = "{shed.filled} filled, {shed.missed} missed, {shed.declined} declined"
  present = "{shed.docked.size} open, {shed.road.size} on the road"
  fates = "{yard.hanging()} hanging + {shed.packed} packed + {yard.spoiled} spoiled"
  """
    Orders: {gone}, {present}.
    Filled in a row: {shed.streak}. The crew's best: {shed.best_streak}.
    Bunches: {yard.picked} picked = {fates}.
    """
}
