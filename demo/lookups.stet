import slipped { Options, Pin, Repair, repair_column }

const recommended = Options { max_offset: 5, change_cost: 5, margin: 10, leeway: 10 }

// This stands for asking the customer.
table look_up(name: Str) -> Str {
  "Ada"  => "10115"
  "Ben"  => "10117"
  "Cem"  => "10119"
  "Dora" => "10178"
  "Emil" => "10179"
  "Finn" => "50667"
  "Gina" => "20095"
  else   => "unknown"
}

table prefix_of(town: Str) -> Str? {
  "Berlin"  => "10"
  "Cologne" => "50"
  "Hamburg" => "20"
  else      => none
}

fn fit(code: Str, row: [Text]) -> Int {
  if prefix_of(row[1]) is some(prefix) and code.starts_with(prefix) { 10 } else { 0 }
}

// Looks up unsure rows, adds what it learns to the pins, and returns the last repair.
fn settle(
  rows: [List<Text>],
  edit options: Options,
  score: pure fn(Text, [Text]) -> Int,
  ask: fn(Str) -> Text,
) -> Repair<Text> {
  var asked = Set<Size>()
  loop {
    repair = repair_column(rows, 2, options, score)
    unsure = repair.unsure else panic("there's a leeway")
    untried = unsure.filter(entry => not asked.has(entry.row))
    if untried.is_empty() { return repair }

    // Take the middle of the first run of rows that haven't been looked up.
    var length = 1
    while untried.get(length)?.row == untried[0].row + length { length += 1 }
    middle = untried[length / 2]
    Console.print("{unsure.size} rows are unsure, so look up {rows[middle.row][0]}.")
    code = ask(rows[middle.row][0])
    asked.add(middle.row)

    // A code only shows where the row's value is if exactly one of the row's choices has it.
    sources = middle.choices.filter(choice => choice is some(source) and rows[source][2] == code)
    if sources is [some(source)] { options.pins.push(Pin { row: middle.row, source }) }
  }
}

fn print_outcome(repair: Repair<Text>) {
  rows = repair.filled_with("?")
  for row in rows { Console.print(row.join(" ")) }
  for entry in repair.unsure else [] { Console.print("{rows[entry.row][0]} is still unsure.") }
}

fn main() {
  rows: List<List<Text>> = [
    ["Ada", "Berlin", "10115"],
    ["Ben", "Berlin", "10119"],
    ["Cem", "Berlin", "10178"],
    ["Dora", "Berlin", "10179"],
    ["Emil", "Berlin", "50667"],
    ["Finn", "Cologne", "20095"],
    ["Gina", "Hamburg", ""],
  ]

  var options = recommended
  print_outcome(settle(rows, edit options, fit, name => look_up(name)))
}
