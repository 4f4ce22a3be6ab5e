// What the screen shows, and what each key does.
import extra/term_ui as ui
import ./app { App }

pub fn show(app: App) {
  ui.panel("Is testing still finding anything?", height: :fill, () => {
    for build, tally in app.campaign.builds {
      ui.label("{build}: {tally.branches.size.with_noun("branch", "branches")}")
    }

    for index in 0..app.problem_count() { ui.label(app.problem(index)) }
  })

  if ui.is_pressed(:char('q'), help: "quit") { ui.quit() }
  ui.key_help()
}
