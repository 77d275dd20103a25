import ./random_plans { Draw }
import ./samples { with_down }

const small = `
  {
    "chambers": [{"name": "CVD", "step": 1, "process_ms": 300, "max_wait_ms": 20}],
    "moves": [{"from": "In", "to": "CVD"}],
    "travel": [{"from": "CVD", "to": "Out", "ms": 5}],
    "pick_ms": 1, "place_ms": 2
  }
  `

fn complaint(from: Str, to: Str) -> Text {
  _ = decode(small.replace(from, to)) catch e { return "{e.reason}" }
  "accepted"
}

test "a file names its stations" {
  expect decode(small) == Plan {
    chambers: [Chamber { name: "CVD", step: 1, process: 300, max_wait: 20 }],
    moves: [Move { from: :input, to: :chamber(0) }],
    travel: Map.of_pairs([((:chamber(0), :output), 5)]),
    pick: 1,
    place: 2,
  }
}

test "a plan reads back as it was written" (draw: Draw) {
  expect decode(encode(draw.plan())) == draw.plan()
}

test "a chamber that's out of service is saved as such, and nothing is said of the others" {
  down = with_down(plan.example(), "Rinse")
  expect decode(encode(down)) == down and encode(down).count("out_of_service") == 1
}

test "a chamber is in service unless its file says that it isn't" {
  is_down = each(false, true)
  marked = small.replace(`"step"`, "\"out_of_service\": {is_down}, \"step\"")
  expect decode(marked).chambers[0].is_down == is_down
  expect not decode(small).chambers[0].is_down
}

test "a file that's wrong is refused, with the reason" {
  expect complaint("max_wait_ms", "maxwait").contains("maxwait")
  expect complaint("300", each("-1", "1.5", "1000000000")).contains("process_ms")
  expect complaint(`"to": "CVD"`, `"to": "PVD"`) == "no station is named PVD"
  expect complaint(`"name": "CVD"`, `"name": "out"`).contains("Another station has that name")
  expect complaint(`"to": "Out"`, `"to": "CVD"`).contains("already has a time")
  expect complaint(`"ms": 5}`, `"ms": 5}, {"from": "CVD", "to": "Out", "ms": 6}`)
    .contains("already has")
}
