// The help, and the questions before quitting or overwriting.
import extra/term_ui as ui
import ../app { App }
import ../listing
import ../plan
import ../sheets { Sheet }
import ./driver { press, render, screen_after }
import ./go
import ./keys { down, end, right }

test "? opens the help, and closes it" {
  expect screen_after("?").contains("shift a move up or down")
  expect screen_after(each("??", "?\x1b")) == screen_after("")
}

test "the help says how to take a chamber out of service" {
  expect screen_after("?").contains("a chamber out of service (down) or put it back")
}

test "the help has the keys for typing and overwriting, and all of it fits at 80 by 24" {
  expect screen_after("?").contains(
    each("begin a time or a step too", "begin typing none", "w overwrite", "that chamber's limit.")
  )
}

test "the help names o" {
  var app = App.new(plan.example())
  expect press(edit app, "?").text().contains("find the best orders of moves")
}

test "Escape goes back from the question about saving" {
  expect screen_after("dq\x1b") == screen_after("d")
}

// Whether the keys change the screen, move the cursor, quit or ask for any work.
fn has_effect(start: App, keys: Str) -> Bool {
  var app = copy start, session = ui.Session.new((80, 24))
  before = press(edit app, "")
  session.send_keys(keys, uses_alt: false)
  after = render(edit session, edit app)
  after.text() != before.text()
    or app.cursor() != start.cursor()
    or session.has_quit()
    or app.request is not none
}

// The example with the cursor on each of its cells, and with each dialog that a key opens.
fn places_for_commands() -> List<App> {
  var places = List<App>(), app = App.new(plan.example())
  for shown in Sheet.all {
    grid = shown.grid(app.review.plan)
    for row in 0..grid.rows {
      for column in 0..grid.columns.size {
        app.move_cursor(row - app.cursor().row, column - app.cursor().column)
        places.push(app)
      }
    }

    app.switch_sheet(1)
  }

  for keys in ["?", "dq", go.in_to_rinse + "9s\r"] {
    var asked = App.new(plan.example())
    _ = press(edit asked, keys)
    places.push(asked)
  }

  app.list_orders(listing.find(app.review.plan))
  places.push(app)
  places
}

// That question comes unexpectedly, and so gets keys that were meant for something else.
test "one key agrees to overwrite, the question names it, and it does nothing anywhere else" {
  var asked = App.new(plan.example())
  asked.mode = :confirming_overwrite
  keys = List.filled_by(95, at => "{Char(u8(' ' + at))}") + ["\r", "\t", "\x7f", down, right, end]
  [answer] = keys.filter(key => has_effect(asked, key)) else panic("just one key answers")
  expect places_for_commands().count(place => has_effect(place, answer)) == 0
  expect press(edit asked, "").text().contains("{answer} overwrite it")
  _ = press(edit asked, answer)
  expect asked.request == :overwrite
}
