// What the screen shows, and what each key does.
import extra/term_ui as ui

pub fn show() {
  ui.label("原稿用紙")
  if ui.is_pressed(:char('q'), mods: :ctrl) { ui.quit() }
}
