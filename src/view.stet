// What the screen shows, and what each key does.
import extra/term_ui as ui
import ./app { App }

// This runs again after every key or timer, so change the state only inside a handler.
pub fn show(app: App) {
  ui.panel("Earthquake Drum", height: :fill, () => ui.label("{app.bytes_read} bytes"))
  if app.read_error is some(reason) { ui.label(reason) }
  if ui.is_pressed(:char('q'), help: "quit") { ui.quit() }
  ui.key_help()
}
