// What the screen shows, and what each key does.
import extra/term_ui as ui
import ./report { Report }

pub fn show(reports: [Report]) {
  ui.panel("Is testing still finding anything?", height: :fill, () => {
    ui.label("{reports.size.with_noun("report", "reports")}")
  })

  if ui.is_pressed(:char('q'), help: "quit") { ui.quit() }
  ui.key_help()
}
