import system { FakeDisk }
import tasks

with Fs, Disk, FileInfo, FileControl = FakeDisk.new()

fn append(path: Path, text: Str) {
  file = io.open_to_write(path)
  file.add(text)
}

// Returns each line after its place, and then each trouble.
fn Follower.news(edit self) -> List<Text> {
  var lines = List<Text>()
  status = @poll(1000, (place, line) => lines.push("{place} {line.utf8_lossy()}"))
  lines + status.troubles
}

test "each poll gives the lines that are new, without the blank ones" {
  var follower = Follower.new(["log"])
  append("log", "[1]\n\n[2]\n")
  expect follower.news() == ["log:1 [1]", "log:3 [2]"]
  expect follower.news().is_empty()
  append("log", "[3]\n")
  expect follower.news() == ["log:4 [3]"]
}

test "half a line waits for the rest, and is a trouble if that doesn't come" {
  var follower = Follower.new(["log"])
  append("log", "[1]\n[2,")
  expect follower.news() == ["log:1 [1]"]
  expect follower.news() == ["log:2: the line isn't finished"]
  append("log", "3]\n")
  expect follower.news() == ["log:2 [2,3]"]
  expect follower.news().is_empty()
}

test "a whole value is read without waiting for its newline" {
  var follower = Follower.new(["log"])
  append("log", "[1]")
  expect follower.news() == ["log:1 [1]"]
  expect follower.news().is_empty()
}

test "a file that's rewritten is read from its start, whatever its size" {
  var follower = Follower.new(["log"])
  append("log", "[10]\n")
  _ = follower.news()
  line = each("[2]", "[20]", "[2000]")
  io.open_to_write("log").resize(0)
  append("log", "{line}\n")
  expect follower.news() == ["log:1 {line}"]
}

test "a file that's replaced by a corrected copy is read from its start" {
  var follower = Follower.new(["log"])
  append("log", "[1}\n[2]\n")
  _ = follower.news()
  io.save("log", "[1]\n[2]\n")
  expect follower.news() == ["log:1 [1]", "log:2 [2]"]
}

test "a corrected copy is read from its start even if it has grown" {
  var follower = Follower.new(["log"])
  append("log", "[1}\n[2]\n")
  _ = follower.news()
  io.save("log", "[1]\n[2]\n[3]\n")
  expect follower.news() == ["log:1 [1]", "log:2 [2]", "log:3 [3]"]
}

test "a line that's corrected in place is read again, though its file ends as it did" {
  var follower = Follower.new(["log"])
  append("log", "[1}\n[2]\n")
  _ = follower.news()
  _ = tasks.sleep(1s)
  io.open_to_write("log").write_at(2, "]")
  expect follower.news() == ["log:1 [1]", "log:2 [2]"]
  expect follower.news().is_empty()
}

test "a folder's new logs and rotated logs are found, and its other files are left" {
  io.make_folders("run")
  var follower = Follower.new(["run"])
  expect follower.news().is_empty()
  append("run/ann.jsonl", "[1]\n")
  for name in ["ann.jsonl.2.tmp", ".ann.jsonl.swp", "corpus.2.gz"] { append("run/{name}", "[2]\n") }
  append("run/notes.txt", "[3]\n")
  expect follower.news() == ["run/ann.jsonl:1 [1]"]
  append("run/ann.jsonl", "[4]\n")
  io.rename("run/ann.jsonl", "run/ann.jsonl.1")
  expect follower.news() == ["run/ann.jsonl.1:1 [1]", "run/ann.jsonl.1:2 [4]"]
}

test "a log that's rotated to a name with a date is read to its end" {
  io.make_folders("run")
  var follower = Follower.new(["run"])
  append("run/ann.jsonl", "[1]\n")
  _ = follower.news()
  append("run/ann.jsonl", "[2]\n")
  name = each("ann.jsonl-20270108", "ann.jsonl.2027-01-08_12-00", "ann.jsonl.2027-01-08T12:00:00Z")
  io.rename("run/ann.jsonl", "run/{name}")
  expect follower.news() == ["run/{name}:1 [1]", "run/{name}:2 [2]"]
}

test "a compressed log is a trouble" {
  io.make_folders("run")
  append("run/ann.jsonl.2.gz", "[1]\n")
  var follower = Follower.new(["run"])
  for _ in 0..2 {
    expect follower.news() == ["run/ann.jsonl.2.gz: a compressed log can't be read"]
  }
}

table Separator | text: Str {
  dot           | "."
  dash          | "-"
  underscore    | "_"
}

type Compression = gz | bz2 | xz | zst | lz4 | zip
type Stamp = List<(Separator, u32)> where it.size <= 6

test "however a log is numbered, dated or compressed, it's read or it's a trouble" (
  stamp: Stamp,
  compression: Compression?,
) {
  var name = "ann.jsonl"
  for (separator, number) in stamp { name.add("{separator.text}{number}") }
  if compression is some(kind) { name.add(".{kind.name}") }
  io.make_folders("run")
  append("run/{name}", "[1]\n")
  var follower = Follower.new(["run"])
  outcome = if compression is none { "1 [1]" } else { " a compressed log can't be read" }
  expect follower.news() == ["run/{name}:{outcome}"]
}

test "a file that can't be read is a trouble until it can, and holds up no other" {
  var follower = Follower.new(["gone", "locked", "log"])
  append("locked", "[1]\n")
  append("log", "[2]\n")
  Fs.denied = ["locked"]
  expect follower.news()
    == ["log:1 [2]", "gone: no such file or folder", "locked: access is denied"]
  Fs.denied = []
  append("gone", "")
  expect follower.news() == ["locked:1 [1]"]
}

test "every line arrives in order, however the writes and polls are cut" (
  cuts: List<u8>,
  max_bytes: u8,
) {
  text = "[1]\n[22,22]\r\n\n[3]\n[4444,4444]\n[5]\n"
  var follower = Follower.new(["log"]), lines = List<Text>(), written = 0
  for cut in cuts + [255] {
    end = if cut == 255 { text.size } else { min(written + cut % 8, text.size) }
    append("log", text[written..end])
    written = end
    while not follower.poll(
      1 + Int(max_bytes),
      (_, line) => lines.push(line.trim().utf8_lossy()),
    ).is_caught_up {}
  }

  lines.dedup()
  expect lines == ["[1]", "[22,22]", "[3]", "[4444,4444]", "[5]"]
}

test "no line is lost or garbled when the disk fails for a while" {
  append("log", "[1]\n[2]\n[3]\n")
  var follower = Follower.new(["log"]), lines = Set<Text>()
  simulate(() => {
    for _ in 0..3 {
      _ = follower.poll(1, (place, line) => lines.add("{place} {line.utf8_lossy()}"))
    }
  })

  lines.extend(follower.news())
  expect lines.keys() == ["log:1 [1]", "log:2 [2]", "log:3 [3]"]
}

test "whatever the disk does, a poll that leaves a line unread says so" {
  io.make_folders("run")
  append("run/ann.jsonl", "[1]\n[2]\n")
  append("run/bob.jsonl", "[3]\n")
  append("log", "[4]")
  max_bytes = each(1, 1000)
  var follower = Follower.new(["run", "log"]), lines = Set<Text>()
  simulate(() => {
    for _ in 0..4 {
      status = follower.poll(max_bytes, (_, line) => lines.add(line.utf8_lossy()))
      expect lines.size == 4 or not status.is_caught_up or status.troubles.size > 0
    }
  })

  // One poll may go to finishing the backlog, before a look tries the troubles again.
  if not follower.is_look_due() {
    _ = follower.poll(1000, (_, line) => lines.add(line.utf8_lossy()))
  }

  lines.extend(follower.news().map(line => "{line.last_bytes(3)}"))
  expect lines.keys().sorted() == ["[1]", "[2]", "[3]", "[4]"]
}

test "reports that keep coming with no newline between them are a trouble" {
  var follower = Follower.new(["log"])
  append("log", "[1][2]")
  expect follower.news().is_empty()
  append("log", "[3]")
  expect follower.news() == ["log:1: the line isn't finished"]
}

table Piece | text: Str {
  nothing   | ""
  opening   | "[1"
  closing   | "]"
  newline   | "\n"
}

test "a line that has been waiting for two polls is passed on or is a trouble" (
  writes: List<List<Piece>>,
) {
  var follower = Follower.new(["log"]), text = "", waiting: Int? = none
  for pieces in writes.first_items(12) {
    more = pieces.first_items(4).map(piece => piece.text).join("")
    append("log", more)
    text.add(more)

    // This is the number of the last line, if it has begun and isn't a whole value.
    last = text.cut_last('\n').1 else text
    unfinished = if last is "" | "[1]" { none } else { text.count("\n") + 1 }
    expect follower.poll(1000, (_, _) => {}).troubles
      == if unfinished is some(number) and waiting == number {
        ["log:{number}: the line isn't finished"]
      } else {
        []
      }

    waiting = unfinished
  }
}

test "a backlog of files with no last newline is read a part at a time" {
  for name in ["one", "two"] { append("./{name}", "[1]") }
  var follower = Follower.new(["one", "two"]), lines = 0
  expect not follower.poll(1, (_, _) => lines += 1).is_caught_up and lines == 1
}

data Log { lines: Few, has_last_newline: Bool }
type Few = Int where 1 <= it <= 4

test "a poll begins no line once it has read its bytes, and the polls read every line" (
  logs: List<Log>,
  max_bytes: Few,
) {
  io.make_folders("run")
  for number, log in logs.first_items(6) {
    text = "[1]\n".repeat(log.lines)
    append("run/{number}.jsonl", if log.has_last_newline { text } else { text.trim() })
  }

  var follower = Follower.new(["run"]), places = Set<Text>()
  loop {
    var bytes_read = 0
    status = follower.poll(3 * max_bytes, (place, line) => {
      expect bytes_read < 3 * max_bytes
      bytes_read += line.size
      places.add(place)
    })

    if status.is_caught_up { break }
  }

  expect places.size == logs.first_items(6).sum(log => log.lines)
}

fn owns_no_memory<T: Plain>(_value: T) -> Bool { true }

// A cursor is kept for every file that has ever been seen, and a folder may have one for each
// batch.
expect owns_no_memory(Cursor {})

const blanks: [Str] = ["", "\n", "\n\n", "   \n", "\r\n"]

// Writes each of these texts over the last, with a poll after it, and returns every line passed on.
fn lines_from(versions: [Text]) -> Set<Text> {
  var follower = Follower.new(["log"]), lines = Set<Text>()
  for text in versions {
    _ = tasks.sleep(1s)
    io.open_to_write("log").resize(0)
    append("log", text)
    _ = follower.poll(1 << 20, (_, line) => lines.add(line.utf8_lossy()))
  }

  lines
}

// Each word is a line.
fn spaced(words: Str, before: Str, after_each: Str) -> Text {
  before + words.words().map(word => "{word}\n{after_each}").join("")
}

test "whatever is written over a log is read, wherever either has blank lines" {
  first = each("", "[1]", "[1] [2]")
  second = each("[3]", "[33]", "[1] [3]", "[3] [2]", "[3] [2] [4]", "[33] [2] [4]")
  (before, then_before) = (each("", "\n"), each("", "\n"))
  for after in blanks {
    for then_after in blanks {
      expect lines_from([spaced(first, before, after), spaced(second, then_before, then_after)])
        == Set.of("{first} {second}".words().map(word => copy word))
    }
  }
}

test "the same goes for a long log, unless it gains a line and keeps its last one" {
  long = "[{"1".repeat(300_000)}]"
  (first, second) =
    each(("[1]", "[3]"), ("[1]", "[33]"), ("[1]", "[1] [3]"), ("[1] [2]", "[3] [2]"))
  (end, then_end) = (each(blanks), each(blanks))
  expect lines_from([
    spaced("{long} {first}", "", "") + end,
    spaced("{long} {second}", "", "") + then_end,
  ]).filter(line => line != long) == Set.of("{first} {second}".words().map(word => copy word))
}

type Logs = Int where 1 <= it <= 60

test "a backlog takes a few lookups for each file and each line, however it's divided" (
  logs: Logs,
  lines: Few,
  max_bytes: Few,
  is_folder_named: Bool,
) {
  paths = List.filled_by(logs, number => log_path(number))
  for number in 0..logs { Fs.write_file("run/{number}.jsonl", "[1]\n".repeat(lines)) }
  var follower = Follower.new(if is_folder_named { ["run"] } else { paths }), count = 0
  while not follower.poll(4 * max_bytes, (_, _) => count += 1).is_caught_up {}
  expect count == logs * lines
  expect Fs.list.calls.size <= 3 and Fs.stat_path.calls.size <= 6 * (logs + count)
}

fn log_path(number: Int) -> Path { "run/{number}.jsonl" }

test "a backlog keeps its troubles listed, and ends only once what came meanwhile has been read" {
  for name in ["ann", "bob", "cy"] { Fs.write_file("run/{name}.jsonl", "[1]\n[2]\n") }
  Fs.denied = ["run/bob.jsonl"]
  var follower = Follower.new(["gone", "run"]), places = Set<Text>(), troubles = List<List<Text>>()
  loop {
    status = follower.poll(1, (place, _) => places.add(place))
    troubles.push(status.troubles)
    if status.is_caught_up { break }
    if troubles.size == 4 {
      for name in ["ann", "di"] { append("run/{name}.jsonl", "[3]\n") }
    }
  }

  expect places.size == 6 and places.has("run/ann.jsonl:3") and places.has("run/di.jsonl:1")
  expect troubles.all(listed => listed.first() == "gone: no such file or folder")
  for listed in [troubles[3], troubles[troubles.size - 1]] {
    expect listed[1..] == ["run/bob.jsonl: access is denied"]
  }
}

test "among a few files, one that's overwritten is still read at each poll of another's backlog" {
  Fs.write_file("run/bob.jsonl", "[{"1".repeat(100_000)}]\n".repeat(5))
  var follower = Follower.new(["run"]), lines = Set<Text>()
  for number in 1..=4 {
    io.save("run/ann.jsonl", "[{number}]\n")
    expect not follower.poll(100_000, (_, line) => lines.add(line.utf8_lossy())).is_caught_up
    expect lines.has("[{number}]")
  }
}
