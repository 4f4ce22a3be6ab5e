// What the screen shows, and what each key does.
import extra/term_ui as ui
import ./campaign { Campaign }

pub fn show(reports: Campaign) {
  ui.panel("Is testing still finding anything?", height: :fill, () => {
    for build, tally in reports.builds {
      ui.label("{build}: {tally.branches.size.with_noun("branch", "branches")}")
    }
  })

  if ui.is_pressed(:char('q'), help: "quit") { ui.quit() }
  ui.key_help()
}
