import file_details
import system { FakeDisk }
import ./copies { in_out }
import ./machine { FakeLinux }

with Fs, Disk, FileInfo, FileControl = FakeDisk.new(), Linux = FakeLinux.new()

fn draft_of(text: Str) -> Draft {
  draft = Draft.create(in_out("/home/take.wav"))
  draft.write(0, text)
  draft
}

fn text_of(path: Str) -> Text { Fs.files[path].utf8_lossy() }

test "a draft is marked as unfinished until it's published" {
  draft = draft_of("new")
  expect Fs.files.keys() == ["out/take.wav.partial"]
  expect draft.publish().display() == "out/take.wav"
  expect Fs.files.keys() == ["out/take.wav"] and text_of("out/take.wav") == "new"
}

test "any file's draft is marked as unfinished" (was: List<u8>, padding: u8, is_second: Bool) {
  numbering = in_out(concat([was.filter(byte => byte != 0), "x".repeat(Int(padding))]))
  if is_second { _ = Draft.create(numbering) }
  _ = Draft.create(numbering)
  expect Fs.files.size == if is_second { 2 } else { 1 }
  expect Fs.files.all((path, _) => path.starts_with("out/") and path.ends_with(".partial"))
}

test "names that are taken are passed over, even by a link that leads nowhere" {
  Fs.files["out/take.wav"] = copy "one".bytes
  Fs.files["out/take-2.wav.partial"] = copy "two".bytes
  file_details.make_symlink("out/nowhere", "out/take-3.wav")
  file_details.make_symlink("out/nowhere", "out/take-4.wav.partial")
  expect draft_of("new").publish().display() == "out/take-5.wav"
  expect text_of("out/take.wav") == "one" and text_of("out/take-2.wav.partial") == "two"
  expect not Fs.files.has("out/nowhere")
}

test "a name that's taken during the rescue is left alone, and so is another draft's" {
  Fs.supports_new_renames = each(true, false)
  first = draft_of("first")
  second = draft_of("second")
  Fs.files["out/take.wav"] = copy "theirs".bytes
  expect first.publish().display() == "out/take-3.wav"
  expect second.publish().display() == "out/take-2.wav"
  expect text_of("out/take.wav") == "theirs" and text_of("out/take-3.wav") == "first"
}

test "a rename that can't be synced is taken back, so that a retry leaves just one copy" {
  var draft = draft_of("new")
  draft.sync()
  Fs.syncs_before_failure = each(0, 1)
  expect draft.publish() fails io.Error { .. }

  Fs.syncs_before_failure = none
  draft.restart_if_lost()
  expect draft.publish().display() == "out/take.wav"
  expect Fs.files.keys() == ["out/take.wav"] and text_of("out/take.wav") == "new"
}

test "a name that the disk refuses is replaced by a plain one" {
  Fs.stat_path.answer_next(:failed(:invalid))
  expect draft_of("new").path().display() == "out/rescued.partial"
}

test "a file that has replaced the draft is neither published nor written" {
  var draft = draft_of("ours")
  io.save("out/take.wav.partial", "theirs")
  expect draft.publish() fails io.Error { reason: :missing, .. }
  draft.restart_if_lost()
  draft.write(0, "again")
  expect draft.publish().display() == "out/take-2.wav"
  expect text_of("out/take.wav.partial") == "theirs"
}

test "a draft is emptied after a failed sync, and only then" {
  var draft = draft_of("new")
  draft.restart_if_lost()
  expect draft.size() == 3

  Fs.failing_syncs = 1
  expect draft.sync() fails io.Error { .. }
  draft.restart_if_lost()
  expect draft.size() == 0
  draft.write(0, "again")
  expect draft.sync() succeeds
}

test "the next number is found in a few looks, however many are in use" {
  Fs.files["out/take.wav"] = []
  for number in 2..=200 { Fs.files["out/take-{number}.wav"] = [] }
  expect draft_of("new").path().display() == "out/take-201.wav.partial"
  expect Fs.stat_path.calls.size < 40
}

test "a folder that has every doubled number is no cause for a panic either" {
  Fs.files["out/take.wav"] = []
  for power in 1..=62 { Fs.files["out/take-{1 << power}.wav"] = [] }
  expect draft_of("new").publish() succeeds
}

test "a name that's taken between the look and the creation is passed over" {
  Fs.files["out/take.wav.partial"] = copy "theirs".bytes
  for _ in 0..2 { Fs.stat_path.answer_next(:failed(:missing)) }
  expect draft_of("new").path().display() == "out/take-2.wav.partial"
  expect text_of("out/take.wav.partial") == "theirs"
}

test "the largest file that Linux allows is a failure, and not a panic that drops every hold" {
  draft = draft_of("new")
  expect draft.write(Int.max_value() - 3, "end") fails io.Error { reason: :too_large, .. }
  expect draft.resize(Int.max_value()) fails io.Error { reason: :too_large, .. }
}

test "trying a folder leaves it as it was" {
  Fs.files["out/rescued.partial"] = copy "theirs".bytes
  try_folder("out")
  expect io.list_names("out") == ["rescued.partial"] and Fs.open_count() == 0
  expect text_of("out/rescued.partial") == "theirs"
}

test "a draft that can't be set up leaves nothing behind" {
  Linux.open.answer_next(linux.Error { number: 24 })
  expect draft_of("new") fails linux.Error { number: 24 }
  expect io.list_names("out").is_empty() and Fs.open_count() == 0
}

test "zeros that have to be written leave the reserve too, and a hole needs no room" {
  draft = draft_of("new")
  Fs.free_bytes = 5000
  expect draft.clear(0, 3, 5000) succeeds
  Linux.can_punch_holes = false
  expect draft.clear(0, 3, 5000) fails NoRoom {}
}

test "a kept name that the disk refuses is replaced by a plain one, but the rescue's isn't" {
  var draft = draft_of("new")
  Fs.stat_path.answer_next(:failed(:invalid))
  draft.keep()
  expect text_of("out/rescued.before-cut.partial") == "new"
  expect draft.successor().path().display() == "out/take.wav.partial"
}

test "a long cut is made in steps" {
  draft = draft_of("0123456789".repeat(10))
  draft.resize(55, step: 10)
  expect Disk.resize.calls.size == 4
    and text_of("out/take.wav.partial") == "0123456789".repeat(10)[..55]
}
