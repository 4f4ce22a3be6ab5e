// The page that explains the figures and the advice.
import extra/term_ui as ui
import extra/tui { Style }

const topics: [(Str, Str)] = [
  (
    "Chance",
    "Branches that were seen only once show how much is still just out of reach, and those seen twice show how fast that's running out. The times assume that the running workers keep their pace.",
  ),
  (
    "Quiet",
    "A long quiet spell makes a discovery less likely. It's never proof that nothing remains, and says little about code that these generators are bad at reaching.",
  ),
  ("Alone", "Branches that no other worker has reached in this build."),
  ("Once", "Branches that have been reached just once, and by this worker."),
  (
    "More time",
    "It turns up rare branches at least as fast as the average, or it's too new to judge.",
  ),
  ("Keep", "It has branches of its own, or it's needed in place of workers that stop."),
  (
    "Stop",
    "All that it has reached, workers that carry on have reached too. That still holds if you stop all of these at once.",
  ),
  ("Check", "Its reports are overdue, are dated in the future or show no inputs."),
  (
    "Keys",
    "Up and Down move through a list. Enter shows the branches that only the selected worker has reached. [ and ] go to an older or a newer build.",
  ),
]

pub fn show() {
  ui.panel("Help", height: :fill, padding: (1, 0), () => ui.scroll("help", () => {
    for (term, meaning) in topics {
      ui.row(() => {
        ui.label(term, style: Style { bold: true }, width: :fixed(11))
        ui.text(meaning, width: :fill)
      })
    }
  }))
}
