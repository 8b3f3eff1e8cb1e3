// Reads back the tables that a run printed.
import server/scenarios { CommandResult }

// The cells of a gauge's row in a table of readings.
pub data Row {
  pitch: Text,
  celsius: Text,
  strain: Text,
  change: Text,
  quality: Text,
  sweep: Text,
  status: Text,
}

// The whole row, with one space between its cells.
pub fn Row.joined(self) -> Text {
  "{@pitch} {@celsius} {@strain} {@change} {@quality} {@sweep} {@status}"
}

// A gauge's row of readings in each round. Cells are at least two spaces apart.
pub fn rows_of(gauge: Str, run: CommandResult) -> List<Row> {
  run.stdout.lines().filter_map(line => {
    cells = line.split_text("  ").map(cell => cell.trim()).filter(cell => not cell.is_empty())
    [name, pitch, celsius, strain, change, quality, sweep, status] = cells else return none
    if name != gauge { return none }
    some(Row { pitch, celsius, strain, change, quality, sweep, status })
  })
}

// A strain or a change in tenths of a microstrain, or none if its cell is "-".
pub fn tenths_in(cell: Str) -> Int? { cell.replace(".", "").to_int() }
