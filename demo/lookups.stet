import slipped { Options, Pin, Repair, repair_column }

const usual = Options { max_offset: 5, change_cost: 5, margin: 10, leeway: 5 }

// This stands for asking the customer. Here no two have the same code.
table look_up(name: Str) -> Str {
  "Ada"  => "10115"
  "Ben"  => "10117"
  "Cem"  => "10119"
  "Dora" => "10178"
  "Emil" => "10179"
  else   => "unknown"
}

table prefix_of(town: Str) -> Str? {
  "Berlin"  => "10"
  "Cologne" => "50"
  "Hamburg" => "20"
  else      => none
}

fn fit(code: Str, row: [Text]) -> Int {
  if prefix_of(row[1]) is some(prefix) and code.starts_with(prefix) { 10 } else { 0 }
}

// Looks up unsure rows, adds what it learns to the pins, and returns the last repair.
fn settle(
  rows: [List<Text>],
  edit options: Options,
  score: pure fn(Text, [Text]) -> Int,
  ask: fn(Str) -> Text,
) -> Repair<Text> {
  loop {
    repair = repair_column(rows, 2, options, score)
    unsure = repair.unsure else panic("there's a leeway")
    if unsure.is_empty() { return repair }

    // Take the middle of the first run of unsure rows.
    var length = 1
    while unsure.get(length)?.row == unsure[0].row + length { length += 1 }
    asked = unsure[length / 2].row
    Console.print("{unsure.size} rows are unsure, so look up {rows[asked][0]}.")

    // If no row has that code, the source is none, which pins the row as missing.
    code = ask(rows[asked][0])
    options.pins.push(Pin { row: asked, source: rows.find_where(row => row[2] == code) })
  }
}

fn print_outcome(repair: Repair<Text>) {
  for row in repair.filled_with("?") { Console.print(row.join(" ")) }
}

fn main() {
  rows: List<List<Text>> = [
    ["Ada", "Berlin", "10115"],
    ["Ben", "Berlin", "10119"],
    ["Cem", "Berlin", "10178"],
    ["Dora", "Berlin", "10179"],
    ["Emil", "Berlin", "50667"],
    ["Finn", "Cologne", "20095"],
    ["Gina", "Hamburg", ""],
  ]

  var options = usual
  print_outcome(settle(rows, edit options, (code, row) => fit(code, row), name => look_up(name)))
}
