// What the screen shows, and what each key does.
import extra/term_ui as ui
import extra/tui { Style }
import ./app { App }
import ./cell { map_height }
import ./map_view { draw_map, map_columns }

// This runs again after every key or timer, so it changes the state only inside a handler.
pub fn show(edit app: App) {
  ui.label("Who Stands Sentry", style: Style { bold: true })
  ui.canvas(
    width: :fixed(map_columns),
    height: :fixed(map_height),
    (edit frame) => draw_map(edit frame, app),
  )
  ui.spacer()
  ui.label("arrows cursor  v view from a mound  q quit")
  cursor_keys(edit app)
  if ui.is_pressed(:char('v')) { app.is_surveying = not app.is_surveying }
  if ui.is_pressed(:char('q')) { ui.quit() }
}

fn cursor_keys(edit app: App) {
  if ui.is_pressed(:left) or ui.is_pressed(:char('h')) { app.move_cursor(-1, 0) }
  if ui.is_pressed(:down) or ui.is_pressed(:char('j')) { app.move_cursor(0, 1) }
  if ui.is_pressed(:up) or ui.is_pressed(:char('k')) { app.move_cursor(0, -1) }
  if ui.is_pressed(:right) or ui.is_pressed(:char('l')) { app.move_cursor(1, 0) }
}
