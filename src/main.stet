// stillfinding PATH
//
// Shows what a random testing run has reported, until the user quits.
import cli
import io
import screen_io { ScreenIo }
import terminal
import extra/term_ui as ui
import ./campaign { Campaign }
import ./report
import ./view

// Shows whether a random testing run is still finding anything.
data Options { path: cli.File }

Options is cli.Cli { path as "PATH" }

// How long the program has to finish after a signal such as SIGTERM.
const time_to_stop = 5s

fn read_reports(path: Path) -> Campaign {
  var reports = Campaign.new()
  for line in io.read_text(path).lines() { _ = reports.add(report.parse(line)) }
  reports
}

fn run_on_screen(reports: Campaign) -> ui.Ending {
  (ending, received) = terminal.full_screen(time_to_stop, screen => with ScreenIo = screen.io() {
    ui.run_without_undo((edit provider) => with ui.View = edit provider { view.show(reports) })
  })

  // If a signal stopped the program, it exits by that signal once main has returned.
  if received is some(signal) { Signals.exit_with_signal(signal) }
  ending
}

fn main() -> u8 {
  options = cli.read<Options>("stillfinding") catch e { return cli.report(e) }
  reports = read_reports(options.path.path()) catch e { return io.report(1, "stillfinding: {e}") }
  ending = run_on_screen(reports) catch e {
    return io.report(1, "stillfinding: can't use the terminal: {e}")
  }

  match ending {
    :quit => 0
    :interrupted => 130  // as a shell reports Ctrl-C
  }
}
