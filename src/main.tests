// These tests run the real main on a fake terminal. Time is simulated, so waiting takes no time.
import json
import sockets { FakeSignals }
import system { FakeDisk, FakeEnv, FakeLog, FakeStdin, FakeStdout }
import tasks
import unix { FakeTerminal }
import ./report { Report }
import ./samples { batch, evening, long_run, moved_back }

fn disk_with_empty_log() -> FakeDisk {
  var disk = FakeDisk.new()
  disk.files["run.jsonl"] = []
  disk
}

with Env = FakeEnv { vars: Map(), arguments: ["run.jsonl"] },
  Fs, Disk, FileInfo, FileControl = disk_with_empty_log(),
  Log = FakeLog.new(),
  Signals = FakeSignals.new(),
  Stdin = FakeStdin { input: [], stays_open: true },
  Stdout, Console = FakeStdout.new(),
  Terminal = FakeTerminal.new()

test "q quits, and the terminal is put back" {
  // If the q were lost, the program would rightly keep running.
  run_as_written()
  Stdin.after(2s, "q")
  expect main() == 0 and Terminal.mode is :normal
  expect Stdout.out.contains("still finding")
}

test "Ctrl-C isn't a success" {
  run_as_written()
  Stdin.after(1s, "\x03")
  expect main() == 130
}

test "the terminal is put back after SIGTERM" {
  run_as_written()  // If the signal were lost, the program would rightly keep running.
  Signals.after(1s, :term)
  _ = main()
  expect Terminal.mode is :normal and Signals.exit_signal == :term
}

test "it says so if there's no terminal" {
  Terminal.attached = false
  expect main() == 1 and Log.lines.any(line => line.contains("can't use the terminal"))
}

test "it says so if a path is missing" {
  Env.arguments = ["run.jsonl", "typo"]
  expect main() == 1 and Log.lines.any(line => line.contains("typo") and line.contains("no such"))
}

test "a report that's written while it runs reaches the screen, and the log is left alone" {
  run_as_written()
  line = json.encode(Report { ..batch("annabel", 1, [("a", 1)]), ended: Clock.now() })
  Stdin.after(10s, "q")
  (code, _) = tasks.all(
    () => main(),
    () => {
      _ = tasks.sleep(5s)
      expect not Stdout.out.contains("annabel")
      Fs.files["run.jsonl"] = concat([line, "\n"])
    },
  )

  expect code == 0 and Stdout.out.contains("annabel")
  expect Fs.files.keys() == ["run.jsonl"] and Fs.files["run.jsonl"] == concat([line, "\n"])
}

test "a date is judged by the clock when its line is read, and not when the monitor started" {
  run_as_written()
  Stdin.after(5s, "p")
  Stdin.after(10s, "q")
  start = Clock.now()
  (code, _) = tasks.all(
    () => main(),
    () => {
      _ = tasks.sleep(2s)
      lines = [1s, 1m].map(more => {
        "{json.encode(Report { ..batch("ann", more.seconds(), []), ended: start + 24h + more })}\n"
      })

      Fs.files["run.jsonl"] = concat([lines.join("")])
    },
  )

  expect code == 0 and Stdout.out.contains("run.jsonl:2: too far ahead")
  expect not Stdout.out.contains("run.jsonl:1")
}

test "--limit sets the limit, which is otherwise a day" {
  run_as_written()
  (option, shown) = each((List<Text>(), "1 day"), (["--limit", "155m"], "155 minutes"))
  Env.arguments = option + ["run.jsonl"]
  Fs.files["run.jsonl"] =
    concat([json.encode(Report { ..batch("ann", 1, []), ended: Clock.now() })])
  Stdin.after(5s, "q")
  expect main() == 0 and Stdout.out.contains(shown)
}

test "a wrong limit is a usage error that names the option, before the screen opens" {
  Env.arguments = ["--limit", each("0m", "366d", "1.5h", "8", "8s", "-1h"), "run.jsonl"]
  expect main() == 2 and Stdout.out.is_empty()
  expect Log.lines.any(line => line.contains("--limit") and line.contains("from 1m to 365d"))
}

test "a report that's written over the last is counted, with or without an empty line after it" {
  run_as_written()
  (ending, is_deleted) = (each("\n", "\n\n"), each(false, true))
  Env.arguments = ["run"]
  logs = [(9, "a1"), (10, "a2")].map(((number, branch)) => {
    report = batch("ann", number, [("common", 60_000), (branch, 1)])
    "{json.encode(Report { ..report, inputs: 60_000, ended: Clock.now() })}{ending}"
  })

  expect logs[1].size == logs[0].size + 1
  Fs.write_file("run/ann.jsonl", logs[0])
  Stdin.after(6s, "b")
  Stdin.after(7s, "p")
  Stdin.after(8s, "q")
  (code, _) = tasks.all(
    () => main(),
    () => {
      _ = tasks.sleep(3s)
      if is_deleted { io.remove("run/ann.jsonl") }
      file = io.open_to_write("run/ann.jsonl")
      file.write_at(0, logs[1])
    },
  )

  expect code == 0
  for part in ["120k", "3 branches", "There are no problems."] { expect Stdout.out.contains(part) }
}

test "a subfolder, or a log with another ending, is read only if it's named" {
  run_as_written()
  (paths, workers, inputs) =
    each((List<Text>(), "1 worker:", "600k"), (["run/sub", "run/cy.ndjson"], "3 workers:", "1.8M"))
  Env.arguments = ["run"] + paths
  for (worker, file) in [("ann", "ann.jsonl"), ("bob", "sub/bob.jsonl"), ("cy", "cy.ndjson")] {
    reports = moved_back(long_run(worker, 10), evening() - Clock.now())
    Fs.write_file("run/{file}", reports.map(each => "{json.encode(each)}\n").join(""))
  }

  Stdin.after(3s, "p")
  Stdin.after(4s, "q")
  expect main() == 0
  for part in [workers, inputs, "There are no problems."] { expect Stdout.out.contains(part) }
}
