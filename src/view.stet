// Draws the game as plain ASCII, within 80 columns. No drawing has an empty line, since that ends
// a reply.
import ./bunch { Bunch }
import ./layout { Line }
import ./yard { Yard }

pub fn look(yard: Yard) -> Text {
  var rows: List<Text> = ["Hour {yard.hour}."]
  for line in Line.all { rows.push(draw_line(yard, line)) }
  rows.join("\n")
}

// Bunches hang at the right of their cable, and each dot is room for one more.
fn draw_line(yard: Yard, line: Line) -> Text {
  hooks = "--.---".repeat(yard.cables[Int(line)].room())
  bunches = yard.bunches(line).map(bunch => "{label(bunch)}--").join("")
  "  {line.title.pad_end(6)} --{hooks}{bunches}"
}

fn label(bunch: Bunch) -> Text {
  "{bunch.tag().zero_pad(2)}{bunch.size.letter}{bunch.ripeness().letter}"
}

pub fn tally(yard: Yard) -> Text {
  "Bunches: {yard.picked} picked = {yard.hanging()} hanging + {yard.spoiled} spoiled."
}
