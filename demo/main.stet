// Someone deleted Ben's postal code, and the ones below it moved up. Further down, someone added
// one, which pushed the rest back into line. Ida's code is just mistyped. Ada lives in Ben's town,
// so the score can't tell which of the two has lost a code.

import csv
import slipped { Options, Repair, repair_column }
import unicode

const customers = """
  name,postal code,town
  Ada,20095,Hamburg
  Ben,50667,Hamburg
  Cem,80331,Cologne
  Dora,04109,Munich
  Emil,28195,Leipzig
  Finn,99999,Bremen
  Gina,01067,Dresden
  Hugo,10117,Berlin
  Ida,02095,Hamburg
  """

const code_column = 1
const town_column = 2

table code_prefix(town: Str) -> Str? {
  "Berlin"  => "10"
  "Bremen"  => "28"
  "Cologne" => "50"
  "Dresden" => "01"
  "Hamburg" => "20"
  "Leipzig" => "04"
  "Munich"  => "80"
  else      => none
}

fn fit(code: Str, row: [Text]) -> Int {
  if code_prefix(row[town_column]) is some(prefix) and code.starts_with(prefix) { 10 } else { 0 }
}

fn print_findings(repair: Repair<Text>, rows: [List<Text>]) {
  for slip in repair.slips {
    Console.print("Repairing rows {slip.start} to {slip.end - 1} gains {slip.gain}.")
    for stretch in slip.stretches {
      direction = if stretch.offset < 0 { "up" } else { "down" }
      span = "rows {stretch.start} to {stretch.end - 1}"
      Console.print("The codes for {span} slipped {direction} by {stretch.offset.abs()}.")
    }
  }

  for row in repair.missing { Console.print("Row {row}'s code is missing.") }
  for extra in repair.extra {
    Console.print("{extra.cells[0]}, in row {extra.row}, is extra.")
  }

  for row in repair.misfits { Console.print("Row {row}'s code still doesn't fit.") }
  for unsure in repair.unsure else [] {
    choices = unsure.choices.map(choice => {
      if choice is some(source) {
        "{rows[source][code_column]} from row {source}"
      } else {
        "missing"
      }
    })

    Console.print("Row {unsure.row} is unsure: its code could be {choices.join(" or ")}.")
  }
}

fn main() {
  rows = csv.rows(customers, ',')

  // The header is confirmed, so that it stays on top. The leeway is half of what README.md advises,
  // so that only Ada's and Ben's tie is shown. With 10, the rows at each end of the slip are unsure
  // too, since moving it by a row loses just one fit.
  options = Options { max_offset: 5, change_cost: 5, margin: 20, confirmed: [0], leeway: 5 }
  repair = repair_column(rows, code_column, options, (code, row) => fit(code, row))

  print_findings(repair, rows)
  Console.print("")
  Console.print(unicode.format_table(repair.filled_with("?"), []).trim_end())
}
