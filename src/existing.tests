import file_details
import system { FakeDisk }
import ./drafts { Draft }
import ./machine { Contents, FakeLinux, held_file }
import ./names { Names }

with Fs, Disk, FileInfo, FileControl = FakeDisk.new(), Linux = FakeLinux.new()

fn matches(contents: [u8], path: Path) -> Bool {
  var existing = Existing.new()
  existing.is_match(held_file(10, contents), path)
}

test "a file matches just if it has the same bytes" (mine: Contents, theirs: Contents) {
  Fs.files["out/mine"] = mine.bytes()
  Fs.files["out/theirs"] = theirs.bytes()
  expect matches(mine.bytes(), "out/mine")
  expect matches(mine.bytes(), "out/theirs") == (mine.bytes() == theirs.bytes())
}

test "a link, a folder or a missing file doesn't, and isn't opened" {
  Fs.files["out/target"] = copy "target".bytes
  file_details.make_symlink("target", "out/link")
  io.make_folders("out/folder")
  expect not matches(each("target", ""), "out/{each("link", "folder", "missing")}")
  expect Linux.open.calls.size == 1
}

test "a match that nobody had synced survives a power cut" {
  io.make_folders("out")
  io.save("out/take.wav", "sound", durable: false)
  expect matches("sound", "out/take.wav")
  Disk.restart(each(0..6))
  expect Fs.files["out/take.wav"] == "sound".bytes
}

test "one whose sync has failed is never tried again" {
  io.make_folders("out")
  io.save("out/take.wav", "sound", durable: false)
  original = held_file(10, "sound")
  var existing = Existing.new()
  Fs.failing_changes = [each(0, 1)]
  for _ in 0..2 { expect not existing.is_match(original, "out/take.wav") }
}

test "a file that was replaced or removed during the comparison is no match" {
  Fs.files["out/other"] = copy "other".bytes
  Fs.files["out/take.wav"] = copy "sound".bytes
  for path in ["out/take.wav", each("out/other", "out/missing")] {
    Fs.stat_path.answer_next(match io.stat(system.any_path(path)) {
      some(stat) => :ok(stat)
      none => :failed(:missing)
    })
  }

  expect not matches("sound", "out/take.wav")
}

test "a .partial file only matches if the kernel says that it's no open draft" {
  Linux.tells_of_writers = each(true, false)
  Fs.files["out/closed.partial"] = []
  draft = Draft.create("out", Names.of("open"))
  expect not matches("", draft.path())
  expect matches("", "out/closed.partial") == Linux.tells_of_writers
}

// What's under each of take.wav's first few names.
type Entry = nothing | same | other | unreadable | link | unfinished

fn take_names() -> Names { Names.of("take.wav") }

fn name_at(index: Int) -> Text {
  if index == 0 { "out/take.wav" } else { "out/take-{index + 1}.wav" }
}

fn put(entry: Entry, index: Int) {
  path = system.any_path(name_at(index))
  match entry {
    :nothing => {}
    :same => io.save(path, "sound")
    :other => io.save(path, "sounD")
    :unreadable => {
      io.save(path, "sound")
      file_details.chmod(path, 0)
    }
    :link => file_details.make_symlink("target", path)
    :unfinished => io.save("{path}.partial", "sound")
  }
}

// The `later` entries arrive once there's a draft.
test "the first match is found, of those before the name that a new copy gets" (
  entries: [Entry; 7],
  later: [Bool; 7],
  has_draft: Bool,
) {
  Fs.files["out/target"] = copy "sound".bytes
  for index, entry in entries {
    if not later[index] { put(entry, index) }
  }

  var draft: Draft? = if has_draft { Draft.create("out", take_names()) } else { none }
  for index, entry in entries {
    if later[index] and entry is not :unfinished { put(entry, index) }
  }

  var existing = Existing.new()
  found = existing.find(held_file(10, "sound"), "out", take_names(), draft)
  made = (draft.take() else Draft.create("out", take_names())).publish().display()
  number =
    List.filled_by(20, index => name_at(index)).find(made) else panic("there are fewer files")
  passed_over = entries.first_items(number)
  expect found?.display() == passed_over.find(:same).map(index => name_at(index))
}

test "a path that's ruled out is passed over" {
  for index in 0..2 { Fs.files[name_at(index)] = copy "sound".bytes }
  var existing = Existing.new()
  existing.rule_out("out/take.wav")
  expect existing.find(held_file(10, "sound"), "out", take_names(), none)?.display()
    == "out/take-2.wav"
}
