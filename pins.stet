// The caller's pins, and what they ask of each row.

import ./rules { keeps_pins, pins_admit }

// The row gets the value that's now in row `source`, which may be its own, or is missing if that's
// none.
pub data Pin { row: Int, source: Int? }

// A row's pins clash if they don't all say the same.
pub type Demand = value(Int) | no_value | clash

// No repair keeps this row's pins along with those above it.
pub data ImpossiblePin { row: Int }

// Returns the demand on each row that's pinned.
pub fn demands_of(pins: [Pin]) -> Map<Int, Demand> {
  claim stands_for(result, pins)

  var demands = Map<Int, Demand>()
  for at, pin in pins {
    invariant stands_for(demands, pins[..at])

    demand: Demand = if pin.source is some(value) { :value(value) } else { :no_value }
    demands[pin.row] = if (demands.get(pin.row) else demand) == demand { demand } else { :clash }
  }

  demands
}

// Whether the row may get this value, or be left empty if it's none.
pub fn Demand.admits(self, source: Int?) -> Bool {
  match self {
    :value(value) => source == value
    :no_value => source is none
    :clash => false
  }
}

pub spec fn is_admitted(demand: Demand?, choice: Int?) -> Bool {
  pinned = demand else return true
  match pinned {
    :value(value) => choice == value
    :no_value => choice is none
    :clash => false
  }
}

pub spec fn stands_for(demands: Map<Int, Demand>, pins: [Pin]) -> Bool {
  opaque

  every row: Int {
    every choice: Int? {
      is_admitted(demands.get(row), choice) == pins_admit(pins, row, choice)
    }
  }
}

// Returns the topmost pinned row that passes the test.
pub fn topmost_pin(pins: [Pin], is_wanted: pure fn(Int) -> Bool) -> Int? {
  pins.map(pin => pin.row).filter(row => is_wanted(row)).min()
}

pub fn agrees_with(sources: [Size?], pins: [Pin]) -> Bool {
  claim never panics
  claim result == keeps_pins(sources, pins)

  pins.all(pin => 0 <= pin.row < sources.size and sources[pin.row] == pin.source)
}
