// What the engineer enters: the chambers, the arm's moves and the times. Everything else is derived
// from a Plan.

import ./rules { exists_in, stations_exist }

// A time that's typed into a cell. The top is over eleven days, and keeps sums far from overflow.
pub type Millis = Int where 0 <= it <= 999_999_999
pub type Step = Int where 1 <= it <= 999_999_999

// `input` never runs out of new wafers, and `output` always has room for finished ones.
pub type Station = input | chamber(Size) | output

pub data Chamber {
  name: Text,
  step: Step,
  process: Millis = 0,
  // The longest that a finished wafer may stay, or none if it may stay for ever.
  max_wait: Millis? = none,
  // It's out of service, so no move may use it. Its step is still part of the recipe.
  is_down: Bool = false,
}

pub data Move { from: Station, to: Station }

pub data Plan {
  chambers: List<Chamber> = [],
  moves: List<Move> = [],
  // The arm's time from one station to another. A trip that's missing hasn't been entered yet.
  travel: Map<(Station, Station), Millis> = Map(),
  pick: Millis = 0,
  place: Millis = 0,
}

pub fn Plan.has(self, station: Station) -> Bool {
  claim result == exists_in(self, station)

  if station is :chamber(index) { index < @chambers.size } else { true }
}

pub fn Plan.is_down(self, station: Station) -> Bool {
  station is :chamber(index) and @chambers[index].is_down
}

pub fn Plan.name_of(self, station: Station) -> Text {
  match station {
    :input => "In"
    :chamber(index) => @chambers[index].name
    :output => "Out"
  }
}

// In comes first, then the chambers, and then Out.
pub fn Plan.station_at(self, position: Size) -> Station {
  if position == 0 {
    :input
  } else if position <= @chambers.size {
    :chamber(position - 1)
  } else {
    :output
  }
}

// After Out comes In again.
pub fn Plan.station_after(self, station: Station) -> Station {
  claim exists_in(self, result)

  match station {
    :input => @station_at(1)
    :chamber(index) => @station_at(index + 2)
    :output => :input
  }
}

pub fn Plan.stations(self) -> List<Station> {
  claim every station in result { exists_in(self, station) }

  List.filled_by(@chambers.size + 2, position => @station_at(position))
}

pub fn Plan.travel_time(self, from: Station, to: Station) -> Millis? {
  if from == to { 0 } else { @travel.get((from, to)) }
}

// Three chambers in a row, which the arm empties from the last to the first.
pub fn example() -> Plan {
  claim stations_exist(result)

  var plan = Plan {
    chambers: [
      Chamber { name: "Etch", step: 1, process: 60_000, max_wait: 10_000 },
      Chamber { name: "Rinse", step: 2, process: 35_000, max_wait: 5_000 },
      Chamber { name: "Dry", step: 3, process: 20_000 },
    ],
    moves: [
      Move { from: :chamber(2), to: :output },
      Move { from: :chamber(1), to: :chamber(2) },
      Move { from: :chamber(0), to: :chamber(1) },
      Move { from: :input, to: :chamber(0) },
    ],
    pick: 1_000,
    place: 1_000,
  }

  stations = plan.stations()
  for i, from in stations {
    for j, to in stations {
      if i != j { plan.travel[(from, to)] = 1_000 + 500 * (i - j).abs() }
    }
  }

  plan
}
