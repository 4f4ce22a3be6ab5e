// Follows files of JSON lines as they grow. A line may be passed on more than once, as when its
// file is replaced, which is safe because a repeated report changes nothing.
import io
import json
import xxh

// `troubles` lists what couldn't be read this time. It's all tried again at the next look.
pub data Status { is_caught_up: Bool = true, troubles: List<Text> = [] }

// How far one file has been read.
type Cursor {
  offset: Size = 0,
  lines_read: Size = 0,
  // What was read, for `is_rewritten`. Both end at `offset`. The tail begins with the last line
  // that wasn't blank, since one blank line is much like another.
  whole: Digest = Digest {},
  tail: Digest = Digest {},
  // The file as it was when it was last opened, and where that reading stopped.
  read_as: io.Stat? = none,
  stopped: Stop = :partway,
}

type Stop = at_end | before_half_line | partway

// Stands for some bytes, which may be too many to keep.
type Digest { size: Size = 0, hash: xxh.Xxh64 = xxh.Xxh64.new() }

fn Digest.add(edit self, bytes: [u8]) {
  @size += bytes.size
  @hash.add(bytes)
}

// A log that's no longer than this is cheap enough to check whole, each time that it changes.
const short_log_bytes = 256 << 10

// What a poll has to say of a file. A half line is usually being written, so a file is only stuck
// if it ends in the same one at two polls, even if that line has grown.
type Progress = caught_up | behind | stuck | compressed

const compressed_endings: [Str] = ["gz", "bz2", "xz", "zst", "lz4", "zip"]

// What a number or a date in a rotated log's name is made of.
const stamp_characters = ascii_set("0123456789.-_:+TZ")

// During a backlog, this much is read between two looks for each name that a look goes through. It
// keeps looking to a small share of the time, however many files there are.
const bytes_per_name = 32 << 10

pub type Follower {
  paths: List<Path>,
  cursors: Map<Text, Cursor> = Map(),
  // The files that the last look left unread, and that no poll has finished since.
  backlog: Deque<Path> = Deque(),
  // What has been a trouble since that look began.
  troubles: List<Text> = [],
  bytes_until_look: Int = 0,
}

// Each path is a file of reports, or a folder of them.
pub fn Follower.new(take paths: List<Path>) -> Follower { Follower { paths } }

// A look tries every path and every file. Any other poll only goes on with the backlog.
pub fn Follower.is_look_due(self) -> Bool { @backlog.is_empty() or @bytes_until_look <= 0 }

// Passes each new line to `receive`, after its place, such as "run.jsonl:12". It begins no more
// lines once it has read `max_bytes`, so that the keys still work during a long backlog.
pub fn Follower.poll(edit self, max_bytes: Size, receive: fn(Str, [u8])) -> Status {
  // At a look, each path and each file is tried.
  claim if (old self).is_look_due() {
    every path in @paths { files_at(path) called }
  }

  claim after files_at(_) returned found {
    every file in found.files { Cursor.read_new_lines(path: file) called }
  }

  // Any that fails, is stuck or is compressed is a trouble until the next look.
  claim result.troubles == @troubles
  claim @troubles.size
    == (if (old self).is_look_due() { 0 } else { (old @troubles).size })
      + files_at.calls.count(call => call.result is none)
      + Cursor.read_new_lines.calls.count(call => call.result is none | some(:stuck | :compressed))

  // Only a look can show that nothing is left to read.
  claim result.is_caught_up
    == ((old self).is_look_due() and not Cursor.read_new_lines returned :behind)

  var budget: Int = max_bytes
  is_look = @is_look_due()
  if is_look { @look(edit budget, receive) } else { @read_backlog(edit budget, receive) }
  @bytes_until_look -= max_bytes - budget
  Status { is_caught_up: is_look and @backlog.is_empty(), troubles: @troubles }
}

// Tries every file, even once the budget is spent, and makes a backlog of those that are behind.
fn Follower.look(edit self, edit budget: Int, receive: fn(Str, [u8])) {
  (@backlog, @troubles, @bytes_until_look) = (Deque(), [], 0)
  files = @list_files()
  for at, path in files {
    invariant every file in files[..at] { Cursor.read_new_lines(path: file) called }

    if @read_file(path, edit budget, receive) == :behind { @backlog.push_back(path) }
  }
}

// Stops at the first file that the budget doesn't cover, and so doesn't touch the rest.
//
// The proof of `keep_reading` in main.stet goes through this loop, and is sensitive to its shape.
// It wasn't found when the loop took a file off first, and returned after putting it back.
fn Follower.read_backlog(edit self, edit budget: Int, receive: fn(Str, [u8])) {
  while @backlog.first() is some(path) {
    if @read_file(path, edit budget, receive) == :behind { break }
    _ = @backlog.pop_front()
  }
}

// Returns the logs at every path. Each name that it goes through puts off the next look.
fn Follower.list_files(edit self) -> List<Path> {
  claim identical(@paths, old @paths) and identical(@backlog, old @backlog)
  claim every path in @paths { files_at(path) called }
  claim @troubles.size == (old @troubles).size + files_at.calls.count(call => call.result is none)
  claim every files_at(_) returned found {
    every file in found.files {
      any each in result { identical(each, file) }
    }
  }

  var files = List<Path>()
  for path in @paths {
    found = files_at(path) catch e {
      @troubles.push(e.unquoted())
      continue
    }

    files += found.files
    @bytes_until_look += found.names * bytes_per_name
  }

  files
}

// Returns none if the file can't be read. That's noted as a trouble, like being stuck or
// compressed.
fn Follower.read_file(
  edit self,
  path: Path,
  edit budget: Int,
  receive: fn(Str, [u8]),
) -> Progress? {
  name = path.display()
  edit cursor = @cursors.get_or_insert(name, Cursor {})
  progress = cursor.read_new_lines(path, edit budget, receive) catch e {
    @troubles.push(e.unquoted())
    return none
  }

  match progress {
    :caught_up | :behind => {}
    :stuck => @troubles.push("{name}:{cursor.lines_read + 1}: the line isn't finished")
    :compressed => @troubles.push("{name}: a compressed log can't be read")
  }

  progress
}

// The logs at one path, and how many names had to be gone through to find them.
pub data Listing { files: List<Path>, names: Size }

// Fails if there's neither a file nor a folder at the path.
pub fn files_at(path: Path) -> Listing {
  claim if stat_of failed _ or io.list_names failed _ { fails }

  if stat_of(path).kind is :file { return Listing { files: [path], names: 1 } }
  names = io.list_names(path)
  var files = List<Path>()
  for name in names {
    if is_log_name(name) { files.push("{path}/{name}") }
  }

  Listing { files, names: names.size }
}

// A log that has been rotated, such as ann.jsonl.1 or ann.jsonl-20270108.gz, may hold lines that
// haven't been read.
fn is_log_name(name: Str) -> Bool {
  plain = if is_compressed(name) { name.cut_last('.').0 } else { name }
  [_, .., stamp] = plain.split_text(".jsonl").list() else return false
  stamp.bytes.all(byte => stamp_characters.has(byte))
}

fn is_compressed(name: Str) -> Bool {
  name.cut_last('.').1 is some(ending) and compressed_endings.has(ending)
}

fn stat_of(path: Path) -> io.Stat {
  stat = io.stat(path) else fail io.error(path, :missing)

  // Opening a named pipe would freeze the screen until something wrote to it.
  if stat.kind is not :file | :folder { fail io.error(path, :not_file) }
  stat
}

fn Cursor.read_new_lines(
  edit self,
  path: Path,
  edit budget: Int,
  receive: fn(Str, [u8]),
) -> Progress {
  // A line that's read is passed on, unless it's blank, or is half written and will be read again.
  claim after io.Reader.read_until(_, _, _) returned some(bytes) {
    bytes.trim().is_empty() or pass_on(line: bytes) called or is_json(bytes) returned false
  }

  claim if stat_of failed _ or io.open failed _ or io.Reader.read_until failed _ { fails }

  stat = stat_of(path)
  if is_compressed(path.display()) { return :compressed }
  if stat == @read_as {
    match @stopped {
      :at_end => return :caught_up
      :before_half_line => return :stuck
      :partway => {}
    }
  }

  if budget <= 0 { return :behind }

  last_half_line_at = if @stopped is :before_half_line { some(@offset) } else { none }
  file = io.open(path)
  if @read_as is some(before) and @is_rewritten(file, before, stat) { self = Cursor {} }

  @read_as = stat
  @stopped = :partway
  var reader = file.reader(at: @offset), has_half_line = false
  while reader.read_until('\n') is some(line) {
    place = "{path.display()}:{@lines_read + 1}"
    if reader.position() == @offset + line.size {
      // With no newline, the writer may be partway through, so this is read again next time.
      if is_json(line) {
        pass_on(place, line, receive)
        budget -= line.size
      } else {
        has_half_line = not line.trim().is_empty()
      }

      break
    }

    if not line.trim().is_empty() {
      pass_on(place, line, receive)
      @tail = Digest {}
    }

    bytes = concat([line, "\n"])
    @whole.add(bytes)
    @tail.add(bytes)
    @offset = reader.position()
    @lines_read += 1
    budget -= bytes.size
    if budget <= 0 { return :behind }
  }

  @stopped = if has_half_line { :before_half_line } else { :at_end }
  if has_half_line and last_half_line_at == @offset { :stuck } else { :caught_up }
}

// Whether the file has changed other than by being added to, so that it has to be read from its
// start. Checking all that was read at each change would take too long in a long log, so this does
// the cheapest check that will do:
//
// 1. If it's another file, or it changed without growing, it can't just have been added to.
// 2. Otherwise a short log is checked whole.
// 3. So is a long one that grew only by blank lines, which could hide a rewrite at the same size.
// 4. Any other has gained a report, as it does after each batch, and only its tail is checked.
//
// So a rewrite is missed only in the last case, and only if it leaves the tail where it was.
fn Cursor.is_rewritten(self, file: io.File, before: io.Stat, now: io.Stat) -> Bool {
  has_grown = now.is_same_file(before) and now.size > before.size
  if now != before and not has_grown { return true }

  is_padded = has_grown and is_blank_from(file, before.size)
  expected = if @offset <= short_log_bytes or is_padded { @whole } else { @tail }
  not expected.is_in(file, ending_at: @offset)
}

fn Digest.is_in(self, file: io.File, ending_at: Size) -> Bool {
  var found = Digest {}, reader = file.reader(at: ending_at - @size, max_bytes: @size)
  while reader.next() is some(chunk) { found.add(chunk) }
  (found.size, found.hash.digest()) == (@size, @hash.digest())
}

fn is_blank_from(file: io.File, at: Size) -> Bool {
  var reader = file.reader(at: at)
  while reader.next() is some(chunk) {
    if not chunk.trim().is_empty() { return false }
  }

  true
}

// A claim can name a call of this function, but not one of `receive`.
fn pass_on(place: Str, line: [u8], receive: fn(Str, [u8])) { receive(place, line) }

fn is_json(line: [u8]) -> Bool {
  _ = json.parse(line) catch _ { return false }
  true
}
