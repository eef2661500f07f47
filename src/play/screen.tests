// Reads what the game prints, as a player would.
import ../board
import ../plan { Spot }
import ../sale { Step }
import ../session { Session }

const cell_width = 13

// Each window's name, with its row from the Offer column on.
pub fn table_in(lines: [Text]) -> List<(Text, Text)> {
  top = lines.find_where(line => line.contains("Fumbles")) else return []
  start = lines[top].find_bytes("Offer") else panic("the table has an Offer column")
  expect cells(lines[top][start..]) == ["Offer", "Hand", "Collect"]
  lines[top + 1..]
    .filter(line => not line.starts_with("Bus") and not line.starts_with("Type accept"))
    .map(line => (Text(line[2..4]), Text(line[start..])))
}

pub fn row(session: Session, name: Str) -> Text? {
  table = table_in(board.draw(session.contest))
  (try table.first_where(each => each.0 == name)).1
}

// All of the row from that step's column on, with any note.
pub fn from_column(line: Str, step: Step) -> Text {
  start = Int(step) * cell_width
  Text(line.pad_end(start)[start..])
}

// What the row has under Offer, Hand and Collect.
pub fn cells(line: Str) -> List<Text> {
  Step.all.map(step => Text(from_column(line, step).first_bytes(cell_width).trim_end()))
}

// The cells that a row should have, if some steps are done and the next can be taken at these
// spots.
pub fn cells_for(steps_done: Size, way: [Spot], now: Int) -> List<Text> {
  var expected = List.filled(steps_done, Text("done"))
  for spot in way {
    expected.push(if spot.turn == now { "NOW" } else { "t{spot.turn} at {spot.place}" })
  }

  if expected.size < 3 { expected.push("can't catch") }
  expected.grow_to(3, "")
  expected
}

// The turn in one of a row's cells, or none if the cell has no step that's still to be taken.
pub fn turn_in(line: Str, step: Step, now: Int) -> Int? {
  cell = cells(line)[Int(step)]
  if cell == "NOW" { return now }
  (try cell.cut(' ').0.strip_prefix("t")).to_int()
}

// Goes by the purses at the top of the board.
pub fn shows_lead(session: Session) -> Bool {
  top = board.draw(session.contest)[1]
  purses = top.words().filter_map(word => word.to_int()).last_items(4)
  purses[1..].all(theirs => theirs < purses[0])
}

// The price in a rival's answer, if it names one.
pub fn price_in(answer: Str) -> Int? {
  for phrase in ["Call it ", "my friend. ", "Now it's ", "It's still "] {
    if answer.cut_text(phrase) is (_, some(rest)) {
      return rest[..rest.skip(0, ascii_set("0123456789"))].to_int()
    }
  }

  none
}
