fn after(field: Field, typed: Str, start: Plan = plan.example()) -> Plan {
  var changed = copy start
  field.enter(edit changed, typed)
  changed
}

test "a time can be written in several ways" {
  expect read_time(
    each("1500", "1,500", "01500", "1500ms", "1,500 ms", "1.5s", "1.500 s", "1.50000s")
  ) == 1500
  expect read_time("2s") == 2000 and read_time("0.007s") == 7 and read_time("0") == 0
}

test "a time that isn't whole milliseconds is refused, and not rounded or guessed at" {
  text = each(
    "",
    "s",
    "ms",
    "1.5",
    "1.5ms",
    "1.0005s",
    "1,5s",
    "15,00",
    "-1",
    "+1",
    "1e3",
    "1.s",
    "1.-5s",
    "2m",
  )
  expect read_time(text) fails :not_a_time
}

test "a time has a top" {
  expect read_time("999999999") == 999_999_999
  expect read_time(each("1000000000", "1000000s", "99999999999999999999999")) fails :too_long
}

test "a time reads back as it's shown" (time: Millis) {
  expect read_time(time.with_commas()) == time
  expect read_time("{time / 1000}.{(time % 1000).zero_pad(3)}s") == time
}

test "no time in seconds has a comma, wherever it's put" (time: Millis, position: u8) {
  (fraction, unit) = (each("", ".{(time % 1000).zero_pad(3)}"), each("s", " s"))
  number = "{time / 1000}{fraction}"
  at = Int(position) % (number.size + 1)
  expect read_time("{number[..at]},{number[at..]}{unit}") fails :not_a_time
  expect read_time("{(time + 1000).with_commas()}{fraction}{unit}") fails :not_a_time
}

test "a station is chosen by the beginning of its name" {
  expect after(:pickup(0), "e").moves[0].from == :chamber(0)
  expect after(:destination(0), " IN ").moves[0].to == :input
  expect after(:pickup(0), "x") fails :no_station

  alike = after(:name(1), "Etch 2")
  expect after(:pickup(0), "e", alike) fails :many_stations
  expect after(:pickup(0), "etch", alike).moves[0].from == :chamber(0)
}

test "names have to be visible and distinct" {
  expect after(:name(0), each("rinse", "OUT", "In")) fails :name_taken
  expect after(:name(0), each(" ", "\u{200b}", "a\x1b[2J")) fails :unreadable_name
  expect after(:name(0), each("=A1", "+1", "-1", "@a")) fails :formula_name
  expect after(:name(0), "ETCH").chambers[0].name == "ETCH"
}

test "each number goes to its own cell" {
  expect after(:step(1), "4").chambers[1].step == 4
  expect after(:step(1), each("0", "x", "1s")) fails :not_a_step
  expect after(:process(2), "7").chambers[2].process == 7
  expect after(:max_wait(2), "0").chambers[2].max_wait == 0
  expect after(:max_wait(0), "none").chambers[0].max_wait is none
  expect after(:pick, "7").pick == 7 and after(:place, "7").place == 7
}

test "a travel time also fills the way back, unless that has its own" {
  one = after(:travel(:input, :output), "5", Plan {})
  expect one.travel_time(:output, :input) == 5
  two = after(:travel(:input, :output), "9", one)
  expect two.travel_time(:input, :output) == 9 and two.travel_time(:output, :input) == 5
}
