// The question whether a change to a travel time goes for the way back too.
import ../app { App }
import ../plan { Plan }
import ../samples { plan_of }
import ./driver { press, screen_after }
import ./go

// The example's trip from In to Rinse takes 2,000 ms each way.
fn there_and_back(keys: Str) -> (plan.Millis, plan.Millis) {
  var app = App.new(plan.example())
  _ = press(edit app, go.in_to_rinse + keys)
  (app.review.plan.travel[(:input, :chamber(1))], app.review.plan.travel[(:chamber(1), :input)])
}

test "correcting a travel time asks about the way back, and y changes both in one step" {
  asked = screen_after(go.in_to_rinse + "9s\r")
  expect asked.contains("Change the way back too?") and asked.contains("Rinse to In")
  expect asked.contains("takes 2,000 ms")
  expect screen_after(go.in_to_rinse + "9s\ry")
    .contains("76,000 ms for 1 wafer · 47.36 wafers/hour")
  expect there_and_back(each("9s\ry", "9s\ryur")) == (9_000, 9_000)
  expect there_and_back("9s\ryu") == (2_000, 2_000)
}

test "Escape at the question about the way back changes nothing" {
  expect screen_after(go.in_to_rinse + "9s\r\x1b") == screen_after(go.in_to_rinse)
}

test "n leaves the way back, and nothing is asked if the two differ or the time is the same" {
  expect there_and_back("9s\rn") == (9_000, 2_000)
  expect screen_after(go.in_to_rinse + "9s\rn").contains("Cycle 69,000 ms")
  expect there_and_back("9s\rn8s\r") == (8_000, 2_000)
  expect not screen_after(go.in_to_rinse + "9s\rn8s\r" + each("", "h1.5s\r")).contains("way back")
}

// So few times are drawn that a trip often equals its way back, or what's typed for it.
type TripTime = Int where 0 <= it <= 2
type Answer = both | one | neither
data TravelEdit { trip: u8, time: TripTime, answer: Answer }

test "trips that were equal differ only after n, and no time changes unless the user says so" (
  loaded: [TripTime?; 6],
  edits: [TravelEdit; 6],
) {
  cells = [(0, 1), (0, 2), (1, 0), (1, 2), (2, 0), (2, 1)]
  var start = Plan { ..plan_of("iA Ao", [(1, 5, none)]), travel: Map() }
  trips = cells.map(((row, column)) => (start.station_at(row), start.station_at(column)))
  for at, trip in trips {
    if loaded[at] is some(time) { start.travel[trip] = time }
  }

  var app = App.new(start)
  _ = press(edit app, go.travel)
  for change in edits {
    ((row, column), (from, to)) = (cells[change.trip % 6], trips[change.trip % 6])
    app.move_cursor(row - app.cursor().row, column + 1 - app.cursor().column)
    before = app.review.plan.travel
    (there, back) = (before.get((from, to)), before.get((to, from)))
    screen = press(edit app, "{change.time}\r").text()
    is_asked = screen.contains("Change the way back too?")
    expect is_asked == (there is some(time) and back == there and time != change.time)
    if is_asked {
      expect screen.contains(
        "{start.name_of(to)} to {start.name_of(from)} takes {before[(to, from)]} ms"
      )
      _ = press(edit app, match change.answer {
        :both => "y"
        :one => "n"
        :neither => "\x1b"
      })
    }

    var expected = copy before
    if not is_asked or change.answer != :neither { expected[(from, to)] = change.time }
    if back is none or (is_asked and change.answer == :both) { expected[(to, from)] = change.time }
    expect app.mode == :browsing and app.review.plan == Plan { ..start, travel: expected }
    if expected == before { continue }
    app.undo()
    expect app.review.plan.travel == before
    app.redo()
    expect app.review.plan.travel == expected
  }
}

test "no other letter or digit answers the question about the way back" {
  var app = App.new(plan.example())
  asked = press(edit app, go.in_to_rinse + "9s\r").text()
  for key in "abcdefghijklmopqrstuvwxzABCDEFGHIJKLMNOPQRSTUVWXYZ0123456789".chars {
    expect press(edit app, "{key}").text() == asked and app.request is none
  }
}

test "the question about the way back fits in the least terminal" {
  var app = App.new(plan.example())
  screen = press(edit app, go.in_to_rinse + "9s\r", (80, 10)).text()
  expect screen.contains(each("Change the way back too?", "Rinse to In takes 2,000 ms", "cancel"))
}
