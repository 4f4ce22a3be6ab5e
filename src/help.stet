// The page that explains the figures and the advice.
import extra/term_ui as ui
import extra/tui { Style }

const topics: [(Str, Str)] = [
  (
    "Chance",
    "Branches that were seen only once show how much is still just out of reach, and those seen twice show how fast that's running out. The times assume that the running workers keep their pace.",
  ),
  (
    "Quiet",
    "A long quiet spell makes a discovery less likely.\nIt's never proof that nothing remains, and says little about code that these generators are bad at reaching.",
  ),
  ("Alone", "Branches that no other worker has reached in this build."),
  ("Once", "Branches that have been reached just once, and by this worker."),
  (
    "More time",
    "It turns up rare branches at least as fast as the average, or it's too new to judge.",
  ),
  ("Keep", "It has branches of its own, or it's needed in place of workers that stop."),
  (
    "Stop",
    "All that it has reached, workers that carry on have reached too. That still holds if you stop all of these at once.",
  ),
  ("Check", "Its reports are overdue, are dated in the future or show no inputs."),
  (
    "Retired",
    "On the overview, r marks the selected worker as one that you've stopped, or takes that mark off. It stops nobody. The worker goes to the end of the table and stands in for no other, in any build, but its reports still count. The mark comes off by itself after two more reports with inputs, once the second or a later one began after you pressed r. It belongs to one build, and is lost when you quit.",
  ),
  (
    "Keys",
    "Up and Down move through a list. Enter shows the branches that only the selected worker has reached. [ and ] go to an older or a newer build.",
  ),
  (
    "Limit",
    "The longest that you'd wait for a new branch, in every build. It's 1 day unless you start with an option such as --limit 8h. On the overview and the what-if page, + and - move it to the next of 10 minutes, 1 hour, 8 hours, 1 day, 7 days and 30 days.",
  ),
  (
    "Verdict",
    "The run is within your limit if the wait for even odds is at most the limit, and otherwise past it. Even then, more may remain. A verdict from a guess says so, and a wait in inputs has none.",
  ),
  (
    "Time left",
    "How long until the chance of a new branch in one limit's time has fallen to a half. It's rough. It looks ahead only three times the longest Time of the workers in the forecast, and beyond that says \"more than\".",
  ),
  (
    "What if",
    "w lists the running workers, each with its wait as if it ran alone, or \"-\" if it has no branch that was seen once. Space ticks or unticks one, and s ticks just those marked Stop or Retired. You then see the wait, the verdict and the time left with only the unticked workers running.",
  ),
  (
    "Ticks",
    "A tick stops nobody. It stays with its worker and its build until you take it off or quit, and counts for nothing while that worker is silent.",
  ),
  (
    "Left behind",
    "Branches that a ticked worker has reached, and no unticked running worker has. On the what-if page, Enter lists them, and Esc returns.",
  ),
]

pub fn show() {
  ui.panel(
    "Help (Up and Down scroll)",
    height: :fill,
    padding: (1, 0),
    () => ui.scroll("help", () => {
      for (term, meaning) in topics {
        ui.row(() => {
          ui.label(term, style: Style { bold: true }, width: :fixed(12))
          ui.text(meaning, width: :fill)
        })
      }
    }),
  )
}
