import file_details
import system { FakeDisk }
import unix { FakeProcess }
import ./copies { in_out }
import ./drafts { Draft }
import ./machine {
  Contents, FakeLinux, Step, close_deleted, held_file, map_named, open_deleted, open_named,
}
import ./news { Backlog, News }
import ./recordings { Ending, hold_files, record, rescue_during, said, share_disk, sound, wait }

with Fs, Disk, FileInfo, FileControl = FakeDisk.new(), Linux = FakeLinux.new()
with unix.Process = FakeProcess.new(), News = Backlog.new()

with lending.Lent = lending.new(Existing.new()), lending.Lent = lending.new(writers.Surveys.new())

fn matches(contents: [u8], path: Path) -> Bool { is_match(held_file(10, contents), path) }

test "a file matches just if it has the same bytes" (mine: Contents, theirs: Contents) {
  Fs.files["out/mine"] = mine.bytes()
  Fs.files["out/theirs"] = theirs.bytes()
  expect matches(mine.bytes(), "out/mine")
  expect matches(mine.bytes(), "out/theirs") == (mine.bytes() == theirs.bytes())
}

test "a link, a folder or a missing file is no match, and isn't opened" {
  Fs.files["out/target"] = copy "target".bytes
  file_details.make_symlink("target", "out/link")
  io.make_folders("out/folder")
  expect not matches(each("target", ""), "out/{each("link", "folder", "missing")}")
  expect Linux.open.calls.size == 1
}

test "a match that nobody had synced survives a power cut" {
  io.make_folders("out")
  io.save("out/take.wav", "sound", durable: false)
  expect matches("sound", "out/take.wav")
  Disk.restart(each(0..6))
  expect Fs.files["out/take.wav"] == "sound".bytes
}

test "a match whose sync has failed is never tried again" {
  io.make_folders("out")
  io.save("out/take.wav", "sound", durable: false)
  original = held_file(10, "sound")
  Fs.failing_changes = [each(0, 1)]
  for _ in 0..2 { expect not is_match(original, "out/take.wav") }
}

test "a file that was replaced or removed during the comparison is no match" {
  Fs.files["out/other"] = copy "other".bytes
  Fs.files["out/take.wav"] = copy "sound".bytes
  for path in ["out/take.wav", each("out/other", "out/missing")] {
    Fs.stat_path.answer_next(match io.stat(system.any_path(path)) {
      some(stat) => :ok(stat)
      none => :failed(:missing)
    })
  }

  expect not matches("sound", "out/take.wav")
}

test "a file is no match if the original changes at any point, even during the sync" {
  Fs.files["out/take.wav"] = copy "sound".bytes
  original = held_file(10, "sound")
  Linux.steps = [Step { wait: each(0..20), inode: 10, action: :write(:start, 'S') }]
  expect is_match(original, "out/take.wav") == not Linux.steps.is_empty()
}

test "a .partial file only matches if the kernel says that it's no open draft" {
  Linux.tells_of_writers = each(true, false)
  Fs.files["out/closed.partial"] = []
  draft = Draft.create(in_out("open"))
  expect not matches("", draft.path())
  expect matches("", "out/closed.partial") == Linux.tells_of_writers
}

// How another process has a file. `rights` are its mapping's, if it has no descriptor.
table Use               | can_write: Bool | rights: Str {
  reading               | false           | ""
  writing               | true            | ""
  mapped_to_read        | false           | "r--s"
  mapped_privately      | false           | "rw-p"
  mapped_to_write       | true            | "rw-s"
  mapped_between_writes | true            | "r--s"
}

data User { use: Use, has_other_file: Bool, is_hidden: Bool }

// 4242 is the tool itself.
test "an equal file matches just if no process is known to be able to change it" (
  users: [User?; 3],
  kernel_tells: Bool,
) {
  Linux.tells_of_writers = kernel_tells
  for name in ["take.wav", "other"] { Fs.files["out/{name}"] = copy "sound".bytes }
  var is_written = false
  for at, pid in [7, 57, 4242] {
    user = users[at] else continue
    path: Path = if user.has_other_file { "out/other" } else { "out/take.wav" }
    if user.use.rights == "" {
      open_named(pid, path, user.use.can_write)
    } else {
      map_named(pid, path, user.use.can_write, user.use.rights)
    }

    if user.is_hidden { Fs.denied.push("/proc/{pid}/fd") }
    if user.use.can_write and not user.has_other_file and (kernel_tells or not user.is_hidden) {
      is_written = true
    }
  }

  expect matches("sound", "out/take.wav") == not is_written
}

test "a file is no match if a writer comes or goes while it's compared and synced" {
  Linux.tells_of_writers = each(true, false)
  Fs.files["out/take.wav"] = copy "sound".bytes
  original = held_file(10, "sound")
  is_coming = each(true, false)
  open_named(57, "out/take.wav", can_write: not is_coming)
  has_matched = tasks.cancel_when(
    () => is_match(original, "out/take.wav"),
    () => {
      while Linux.next_data.calls.is_empty() and tasks.sleep(100us) is :woke {}
      Linux.links["/proc/57/fd/3"].can_write = is_coming
      _ = tasks.sleep(1h)
    },
  )

  expect not has_matched
}

test "an existing file's known writer counts while it's hidden, until it exits" {
  Linux.tells_of_writers = false
  Fs.files["out/take.wav"] = copy "sound".bytes
  original = held_file(10, "sound")
  open_named(57, "out/take.wav", can_write: true)
  for _ in 0..2 {
    expect not is_match(original, "out/take.wav")
    Fs.denied = ["/proc/57/fd"]
    look_afresh()
    writers.look_afresh()
  }

  Fs.files["/proc/57/stat"] = copy "57 (a) Z 1".bytes
  expect is_match(original, "out/take.wav")
}

// What's under each of take.wav's first few names.
type Entry = nothing | same | other | unreadable | link | unfinished

fn name_at(index: Int) -> Text {
  if index == 0 { "out/take.wav" } else { "out/take-{index + 1}.wav" }
}

fn put(entry: Entry, index: Int) {
  path = system.any_path(name_at(index))
  match entry {
    :nothing => {}
    :same => io.save(path, "sound")
    :other => io.save(path, "sounD")
    :unreadable => {
      io.save(path, "sound")
      file_details.chmod(path, 0)
    }
    :link => file_details.make_symlink("target", path)
    :unfinished => io.save("{path}.partial", "sound")
  }
}

// The `later` entries arrive once there's a draft.
test "the first match is found, of those before the name that a new copy gets" (
  entries: [Entry; 7],
  later: [Bool; 7],
  has_draft: Bool,
) {
  Fs.files["out/target"] = copy "sound".bytes
  for index, entry in entries {
    if not later[index] { put(entry, index) }
  }

  var draft: Draft? = if has_draft { Draft.create(in_out("take.wav")) } else { none }
  for index, entry in entries {
    if later[index] and entry is not :unfinished { put(entry, index) }
  }

  found = find(held_file(10, "sound"), in_out("take.wav"), draft)
  made = (draft.take() else Draft.create(in_out("take.wav"))).publish().display()
  number =
    List.filled_by(20, index => name_at(index)).find(made) else panic("there are fewer files")
  passed_over = entries.first_items(number)
  expect found?.display() == passed_over.find(:same).map(index => name_at(index))
}

test "a path that's ruled out is passed over" {
  for index in 0..2 { Fs.files[name_at(index)] = copy "sound".bytes }
  rule_out("out/take.wav")
  expect find(held_file(10, "sound"), in_out("take.wav"), none)?.display() == "out/take-2.wav"
}

const complete = Ending { lines: ["3 complete out/take.wav /take.wav"], code: 0 }

// Process 42 has take.wav open, and out/take.wav has the same bytes.
fn record_again(can_write: Bool) {
  record(sound(8000))
  Linux.links["/proc/42/fd/3"].can_write = can_write
  io.save("out/take.wav", sound(8000))
}

fn close_and_wait() {
  close_deleted(42, 3)
  wait()
}

test "a file that's already there is complete, and needs no room" {
  record_again(can_write: false)
  share_disk(10)
  Fs.free_bytes = 0
  expect rescue_during(() => {}) == complete and io.list_names("out") == ["take.wav"]
  expect News.lines
    == ["rescue: fd 3: holding /take.wav", "rescue: fd 3: already there, in out/take.wav"]
}

test "a file that's already there is copied until it's closed, and then the draft goes" {
  record_again(can_write: true)
  Fs.free_bytes = each(5000, 1_000_000)
  ending = rescue_during(() => {
    expect Linux.is_held(10) and Fs.files.has("out/take-2.wav.partial")
    close_and_wait()
  })

  expect ending == complete and io.list_names("out") == ["take.wav"]
  expect said("already there").size == 1
}

test "a file that was already there gets its own copy if its writer changes it" {
  record_again(can_write: true)
  ending = rescue_during(() => {
    Linux.files[10].contents[7999] = 0
    close_and_wait()
  })

  expect ending.lines == ["3 complete out/take-2.wav /take.wav"] and said("already").is_empty()
  expect Fs.files["out/take-2.wav"] == Linux.files[10].contents
}

test "a writer that turns up during the comparison with a match is waited for" {
  record_again(can_write: false)

  // The kernel is asked about the original, three times about the match, and the original again.
  for answer in [false, false, false, false, true] { Linux.has_writer.answer_next(answer) }
  expect rescue_during(() => {}) == complete and said("will be done again").size == 1
}

test "a copy is still kept if the original is cut to something that's already there" {
  record(sound(8000))
  io.save("out/take.wav", sound(44))
  ending = rescue_during(() => {
    record(sound(44))
    close_and_wait()
  })

  expect ending.lines
    == complete.lines
      + ["fd 3: kept 8000 bytes from before it was cut, in out/take.wav.before-cut.partial"]
  expect io.list_names("out") == ["take.wav", "take.wav.before-cut.partial"]
  expect Fs.files["out/take.wav.before-cut.partial"] == sound(8000)
}

test "a file with a bad block isn't already there until that can be read" {
  record_again(can_write: false)
  Linux.files[10].bad_blocks = [1]
  ending = rescue_during(() => {
    expect Linux.is_held(10)
    Linux.files[10].bad_blocks = []
    wait()
  })

  expect ending == complete and io.list_names("out") == ["take.wav"]
}

test "two files with the same name and bytes stay separate, and a second run makes nothing" {
  record_again(can_write: false)
  if each(true, false) { io.remove("out/take.wav") }
  open_deleted(42, 4, 11, "/take.wav", can_write: false)
  Linux.files[11].contents = sound(8000)
  for _ in 0..2 {
    expect rescue_during(() => {}).lines == complete.lines + ["4 complete out/take-2.wav /take.wav"]
    expect io.list_names("out") == ["take-2.wav", "take.wav"]
  }
}

test "a file whose name the disk refuses is found under the plain one" {
  record(sound(8000))
  Linux.links["/proc/42/fd/3"].can_write = false
  io.save("out/rescued", sound(8000))
  Disk.open.answer_next(:failed(:invalid))
  expect rescue_during(() => {}).lines == ["3 complete out/rescued /take.wav"]
  expect io.list_names("out") == ["rescued"]
}

const max_calls = 60

test "whichever call fails, the rescue ends with a durable copy, and changes nothing that was there" {
  record_again(can_write: false)
  io.save("out/take.wav", sound(7999) + [0])
  io.save("out/take-2.wav", sound(8000))
  before = (io.stat("out/take.wav"), io.stat("out/take-2.wav"))
  (is_disk, failing) = (each(true, false), each(0..=max_calls))
  var session = hold_files()
  if is_disk {
    Fs.failing_calls = [failing]
  } else {
    Linux.failing_call = Linux.calls_tried + failing
  }

  :complete(path) = session.run()[0].verdict else panic("nothing stopped it")
  if failing == max_calls {
    expect said("already there").size == 1 and not (is_disk and Fs.failing_calls.is_empty())
  }

  Fs.failing_calls = []
  Disk.restart(0)
  expect path.display() is "out/take-2.wav" | "out/take-3.wav"
    and Fs.files[path.display()] == sound(8000)
  expect (io.stat("out/take.wav"), io.stat("out/take-2.wav")) == before
  expect io.list_names("out").size == if path.display() == "out/take-2.wav" { 2 } else { 3 }
}

test "namesakes don't each open every file that's there, and each still finds its own" {
  io.make_folders("out")
  for index in 0..20 {
    io.save(system.any_path(name_at(index)), sound(300 + index % 2, seed: 19 - index))
    open_deleted(42, 40 + index, 40 + index, "/take.wav", can_write: false)
    Linux.files[40 + index].contents = sound(301 - index % 2, seed: index)
  }

  expect rescue_during(() => {}).lines
    == List.filled_by(20, index => "{40 + index} complete {name_at(19 - index)} /take.wav")
  expect Linux.open.calls.count(call => call.args.access is :look) <= 40
}

test "a file that differed on one turn is looked at again on the next" {
  record_again(can_write: false)
  io.save("out/take.wav", "other")
  Fs.free_bytes = 0
  ending = rescue_during(() => {
    Fs.files["out/take.wav"] = sound(8000)
    wait()
  })

  expect ending == complete and io.list_names("out") == ["take.wav"]
}
