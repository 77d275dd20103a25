// A Session runs the view with no terminal.
import ./plan { Plan }
import ./samples { plan_of }

const down = "\x1b[B"
const right = "\x1b[C"
const end = "\x1b[F"
const back_tab = "\x1b[Z"

fn press(edit app: App, keys: Str, size: (Int, Int) = (80, 24)) -> tui.Frame {
  var session = ui.Session.new(size)
  session.send_keys(keys, uses_alt: false)
  session.render((edit provider) => with ui.View = edit provider { show(edit app) })
}

fn frame_after(keys: Str, start: Plan = plan.example()) -> tui.Frame {
  var app = App.new(start)
  press(edit app, keys)
}

// The screen's text, with each run of spaces made one.
fn screen_after(keys: Str, start: Plan = plan.example()) -> Text {
  frame_after(keys, start).text().lines().map(line => line.words().list().join(" ")).join("\n")
}

fn selected_after(keys: Str) -> Text { ui.highlighted_text(frame_after(keys)).trim() }

test "the moves show their times, their waits and what each chamber then holds" {
  expect screen_after("").contains("""
    # From To Pick at Arm wait Cause Wafer wait Etch Rinse Dry
    start W3 W2 W1*
    1 Dry Out 2,000 0 18,000 W3 W2 ·
    2 Rinse Dry 29,500 22,000 Rinse process 0 W3 · W2
    3 Etch Rinse 60,000 25,000 Etch process 0 · W3 W2*
    4 In Etch 65,500 0 W4 W3 W2*
    """)
}

test "a wafer that's finished has a star, and one that's overdue has a mark" {
  screen = screen_after("", plan_of("Bo AB iA", [(1, 5, 10), (2, 7, none)]))
  expect screen.contains("1 B Out 10 0 23 W2! ·\n!2 A B 30 0 ! 25 · W2\n3 In A 50 0 W3 W2*")
  expect screen.contains("A 1 5 10 ! 25")
}

test "an impossible move is marked, and the chambers are shown up to it" {
  screen = screen_after("", plan_of("iA iA Ao", [(1, 5, none)]))
  expect screen.contains("✗ Move 2: A already holds a wafer.")
  expect screen.contains("1 In A W1\n!2 In A\n3 A Out\n")
}

test "the cursor moves by arrows or letters, and stops at the edges" {
  expect selected_after("") == "Dry" and selected_after(down + right) == "Dry"
  expect selected_after("jjjjjjhh") == "In" and selected_after(end + "k") == "Etch"
}

test "Tab goes through the sheets" {
  expect selected_after("\tll") == "60,000" and selected_after("\t\t") == "1,500"
  expect screen_after(back_tab).contains("Pick Place\n1,000 1,000")
}

test "the start row says what's carried over from the last cycle" {
  expect screen_after("k", plan_of("Bo AB iA", [(1, 5, none), (2, 7, none)]))
    .contains("From the last cycle: A has 5 ms to go; B has waited 13 ms.")
}
