// What's typed stays in view, however long the names in its prompt are.
import random
import unicode
import extra/term_ui as ui
import ../app { App }
import ../document
import ../plan { Plan }
import ./driver { Columns, Rows, foot_of, frame_after, go_to, press, render, screen_of }
import ./go
import ./keys { escape }

fn with_names(etch: Str, rinse: Str = "Rinse") -> Plan {
  var named = plan.example()
  (named.chambers[0].name, named.chambers[1].name) = (etch, rinse)
  named
}

test "a travel time shows as it's typed, after the start of two long names" {
  rinse = each("PM2 megasonic rinse, north side", "PM2 megasonic rinse, north")
  var app = App.new(with_names("PM1 dielectric etch, north side", rinse))
  expect foot_of(press(edit app, go.etch_to_rinse + "12500"))
    == "Travel from PM1 dielectric… to PM2 megasonic …: 12500"
  expect press(edit app, "\ry").text().contains("Cycle 80,000 ms")
  expect foot_of(frame_after(go.etch_to_rinse + "12500")) == "Travel from Etch to Rinse: 12500"
}

test "one long name is cut to 28 columns on the sheets, and to the room that's left in a prompt" {
  name = "PM1 dielectric etch, north side"
  var app = App.new(plan.example())
  screen = screen_of(press(edit app, go.etch_name + "\r{name}\r"))
  expect screen.contains("\nPM1 dielectric etch, north … 1 60,000")
  expect screen.contains("\n3 PM1 dielectric etch, north … Rinse")
  expect screen.contains("\n4 In PM1 dielectric etch, north … 65,500")

  go_to(edit app, :travel, "In", name)
  expect foot_of(press(edit app, "12500"))
    == "Travel from In to PM1 dielectric etch, north …: 12500"

  _ = press(edit app, escape)
  go_to(edit app, :travel, name, "Rinse")
  expect foot_of(press(edit app, "7")) == "Travel from PM1 dielectric etch, nor… to Rinse: 7"
}

test "a chamber's numbers show as they're typed, and its long name is kept whole" {
  name = each(
    "PM1 dielectric etch, north side, behind the second load lock, left of the aligner",
    "PM1" + "誘電体エッチング装置".repeat(4),
  )
  (title, asked) = each(("Step", "step"), ("Process", "process time"), ("Max wait", "max wait"))
  var app = App.new(plan.example())
  _ = press(edit app, go.etch_name + "\r{name}\r")
  go_to(edit app, :chambers, name, title)
  line = foot_of(press(edit app, "999,999,999", (80, each(24, 10))))
  expect line.starts_with("PM1") and line.contains("… {asked}") and line.ends_with(": 999,999,999")
  _ = press(edit app, "\r")
  expect document.decode(document.encode(app.review.plan)).chambers[0].name == name
}

type NameLength = Int where 0 <= it <= 70

// The letters are narrow, wide, or made of several characters.
fn random_name(start: Str, length: NameLength, seed: u64) -> Text {
  var rng = random.new(seed)
  letters = ["x", "é", "e\u{301}", "装", "👍🏽", "❤\u{fe0f}"]
  kinds = 1 + rng.below(letters.size)
  start + List.filled_by(length, _ => letters[rng.below(kinds)]).join("")
}

test "from 80 columns up, every prompt shows 30 typed characters, and what it asks for" (
  lengths: (NameLength, NameLength),
  seed: u64,
  columns: Columns,
  rows: Rows,
) {
  set_time_limit(120s)
  (one, two) = (random_name("PM1", lengths.0, seed), random_name("PM2", lengths.1, seed / 2))
  (cell, whole, kept) = each(
    (go.move_1_from, "Move 1 from", "Move 1 from"),
    (go.etch_name, "Name", "Name"),
    (go.etch_step, "{one} step", "PM1 step"),
    (go.etch_process, "{one} process time", "PM1 process time"),
    (go.rinse_max_wait, "{two} max wait (or none)", "PM2 max wait (or none)"),
    (go.in_to_etch, "Travel from In to {one}", "Travel from In to PM1"),
    (go.etch_to_rinse, "Travel from {one} to {two}", "Travel from PM1 to PM2"),
    (go.pick_time, "Time to pick a wafer", "Time to pick a wafer"),
  )
  var app = App.new(with_names(one, two))
  typed = "123456789012345678901234567890"
  (label, shown) = foot_of(press(edit app, cell + typed, (columns, rows))).cut_text(": ")
  expect shown == typed
  expect label.words().map(word => if word.starts_with("PM") { word[..3] } else { word }).join(" ")
    == kept

  // Besides the label and the text, there's a colon, a space, and a margin on each side.
  if unicode.display_width(whole) + 30 + 4 <= columns {
    expect label == whole
  } else {
    expect label.contains("…") and unicode.display_width(label) + 30 + 4 >= columns - 2
  }
}

test "a time comes back into view when text that was too long is deleted, or the terminal grows" {
  var app = App.new(with_names("PM1".repeat(30))), session = ui.Session.new((each(20, 80), 24))
  session.send_keys(go.etch_process + "12500" + "0".repeat(60) + "\x7f".repeat(60))
  _ = render(edit session, edit app)
  session.resize((80, 24))
  frame = render(edit session, edit app)
  expect foot_of(frame).ends_with("… process time: 12500")
}
