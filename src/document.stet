// A plan as JSON. Stations go by name there, so that people can read and compare the files.
import json { Json }
import system
import ./fields
import ./plan { Chamber, Millis, Move, Plan, Station, Step }
import ./rules { stations_exist }

data Document {
  chambers: List<SavedChamber>,
  moves: List<SavedMove>,
  travel: List<SavedTrip>,
  pick_ms: Millis,
  place_ms: Millis,
}

data SavedChamber {
  name: Text,
  step: Step,
  process_ms: Millis,
  max_wait_ms: Millis?,
  // This is only written if it's true, since older builds refuse a file that has it.
  out_of_service: Bool?,
}

data SavedMove { from: Text, to: Text }
data SavedTrip { from: Text, to: Text, ms: Millis }

Document is Json { is_saved = true }

pub data Invalid { reason: LogLine }

pub fn encode(plan: Plan) -> Text {
  document = Document {
    chambers: plan.chambers.map(chamber => SavedChamber {
      name: chamber.name,
      step: chamber.step,
      process_ms: chamber.process,
      max_wait_ms: chamber.max_wait,
      out_of_service: if chamber.is_down { true } else { none },
    }),
    moves: plan.moves.map(move => SavedMove {
      from: plan.name_of(move.from),
      to: plan.name_of(move.to),
    }),
    travel: plan.travel.map(((from, to), ms) => SavedTrip {
      from: plan.name_of(from),
      to: plan.name_of(to),
      ms,
    }),
    pick_ms: plan.pick,
    place_ms: plan.place,
  }

  json.pretty(json.encode(document)) + "\n"
}

// An unknown field is refused, since a misspelled max_wait_ms would otherwise drop a limit.
pub fn decode(bytes: [u8]) -> Plan {
  claim if succeeds { stations_exist(result) }

  document = json.decode_strict<Document>(bytes) catch e { fail Invalid { reason: "{e}" } }
  var plan = Plan { pick: document.pick_ms, place: document.place_ms }
  for saved in document.chambers {
    fields.check_name(plan, saved.name, plan.chambers.size) catch refusal {
      fail Invalid { reason: "chamber {saved.name}: {system.unquoted_line(refusal.message)}" }
    }

    plan.chambers.push(Chamber {
      name: saved.name,
      step: saved.step,
      process: saved.process_ms,
      max_wait: saved.max_wait_ms,
      is_down: saved.out_of_service == true,
    })
  }

  by_name = Map.of(plan.stations(), station => (plan.name_of(station), station))
  for move in document.moves {
    plan.moves.push(Move { from: find(by_name, move.from), to: find(by_name, move.to) })
  }

  for trip in document.travel {
    ends = (find(by_name, trip.from), find(by_name, trip.to))
    if plan.travel_time(ends.0, ends.1) is not none {
      fail Invalid { reason: "the trip from {trip.from} to {trip.to} already has a time" }
    }

    plan.travel[ends] = trip.ms
  }

  plan
}

fn find(by_name: Map<Text, Station>, name: Str) -> Station {
  by_name.get(name) else fail Invalid { reason: "no station is named {name}" }
}
