// What the screen shows, and what each key does.
import extra/term_ui as ui
import ./app { App }

pub fn show(edit app: App) {
  ui.panel(
    "Moves",
    height: :fill,
    () => for row, move in app.plan.moves {
      ui.label("{row + 1}  {app.plan.name_of(move.from)} → {app.plan.name_of(move.to)}")
    },
  )
  if ui.is_pressed(:char('q'), help: "quit") { ui.quit() }
  ui.key_help()
}
