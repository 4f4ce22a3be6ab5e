// stillfinding [--limit 8h] PATH...
//
// Follows the reports of a random testing run, and shows them on the terminal until the user quits.
import cli
import io
import screen_io { ScreenIo }
import terminal
import extra/term_ui as ui
import ./app { App }
import ./follow { Follower }
import ./limit { Limit, usual_limit }
import ./view

// Shows whether a random testing run is still finding anything. Each PATH is a file with a report
// on each line, or a folder of .jsonl files.
data Options {
  paths: Paths,
  // the longest that you'd wait for a new branch, such as 90m, 8h or 7d
  limit: Limit = usual_limit,
}

type Paths = List<cli.File> where it.size > 0

Options is cli.Cli { paths as "PATH", limit as "--limit TIME" }

// How long the program has to finish after a signal such as SIGTERM.
const time_to_stop = 5s

const poll_interval = 1s

// This much takes some tens of milliseconds to count, and keys are handled in between.
const max_poll_bytes = 4 << 20

fn keep_reading(edit app: App, edit follower: Follower) {
  // The app gets every line that's passed on, and every trouble.
  claim not any follow.pass_on(_, passed, _) returned _ { App.receive(line: passed) never called }
  claim after Follower.poll(_, _, _) returned polled { App.finish_poll(status: polled) called }

  if ui.every("poll", if app.status.is_caught_up { poll_interval } else { 1ms }) {
    status = follower.poll(max_poll_bytes, (place, line) => app.receive(place, line, Clock.now()))
    app.finish_poll(status, Clock.now())
  }
}

// The state is too large to copy at every event, as `ui.run` would. A panic loses nothing, since
// the reports are still in their files.
fn run_on_screen(take paths: List<Path>, limit: Limit) -> ui.Ending {
  var app = App.new(limit), follower = Follower.new(paths)
  (ending, received) = terminal.full_screen(time_to_stop, screen => with ScreenIo = screen.io() {
    ui.run_without_undo((edit provider) => with ui.View = edit provider {
      keep_reading(edit app, edit follower)
      view.show(edit app, Clock.now())
    })
  })

  // If a signal stopped the program, it exits by that signal once main has returned.
  if received is some(signal) { Signals.exit_with_signal(signal) }
  ending
}

fn main() -> u8 {
  options = cli.read<Options>("stillfinding") catch e { return cli.report(e) }
  paths = options.paths.map(file => file.path())

  // A path that's missing at the start is most likely mistyped.
  for path in paths {
    _ = follow.files_at(path) catch e { return io.report(1, "stillfinding: {e}") }
  }

  ending = run_on_screen(paths, options.limit) catch e {
    return io.report(1, "stillfinding: can't use the terminal: {e}")
  }

  match ending {
    :quit => 0
    :interrupted => 130  // as a shell reports Ctrl-C
  }
}
