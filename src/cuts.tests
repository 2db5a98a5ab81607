// A writer that cuts its file, from the first look to the report.

import io
import sim
import system { FakeDisk }
import unix { FakeProcess }
import ./copies { out, rescue_of_first_file }
import ./existing { Existing }
import ./lending { Lent }
import ./linux { Linux }
import ./machine { FakeLinux, Step, close_deleted, open_deleted }
import ./news { Backlog, News }
import ./recordings { record, rescue_during, said, sound, wait }
import ./writers { Surveys }

with Fs, Disk, FileInfo, FileControl = FakeDisk.new(), Linux = FakeLinux.new()
with unix.Process = FakeProcess.new(), News = Backlog.new()

with Lent = lending.new(Surveys.new()), Lent = lending.new(Existing.new())

const partial = "out/take.wav.partial"
const first_kept = "out/take.wav.before-cut.partial"
const second_kept = "out/take-2.wav.before-cut.partial"
const complete_row = "3 complete out/take.wav /take.wav"
const unfinished_row = "3 unfinished out/take.wav.partial /take.wav"

fn line_for(size: Int, path: Str) -> Text {
  "fd 3: kept {size} bytes from before it was cut, in {path}"
}

fn end_with(contents: [u8]) {
  record(contents)
  close_deleted(42, 3)
  wait()
}

test "a file that's emptied and closed leaves an empty copy, and all that it had" {
  record(sound(1_000_000))
  ending = rescue_during(() => end_with([]))
  expect ending.code == 0
    and ending.lines == [
      complete_row,
      "fd 3: kept 1000000 bytes from before it was cut, in out/take.wav.before-cut.partial",
    ]

  expect Fs.files["out/take.wav"].is_empty() and Fs.files[first_kept] == sound(1_000_000)
}

test "a cut to half keeps nothing" {
  record(sound(1_000_000))
  ending = rescue_during(() => end_with(sound(500_000)))
  expect ending.lines == [complete_row] and io.list_names("out") == ["take.wav"]
}

test "a cut to just under half keeps the copy" {
  (before, after) = each((1_000_000, 499_999), (8001, 4000), (1, 0))
  record(sound(before))
  ending = rescue_during(() => end_with(sound(after)))
  expect ending.lines == [complete_row, line_for(before, first_kept)]
  expect Fs.files["out/take.wav"] == sound(after) and Fs.files[first_kept] == sound(before)
}

test "after a later cut, only a longer copy is kept" {
  record([])
  ending = rescue_during(() => {
    for contents in [sound(8000, 1), sound(8000, 2), sound(9000, 3)] {
      if each(false, true) { io.remove("out/take.wav.partial") }
      record(contents)
      wait()
      record([])
      wait()
    }

    end_with(sound(10))
  })

  expect ending.lines == [complete_row, line_for(8000, first_kept), line_for(9000, second_kept)]
  expect io.list_names("out").size == 3 and Fs.files["out/take.wav"] == sound(10)
  expect Fs.files[first_kept] == sound(8000, 1) and Fs.files[second_kept] == sound(9000, 3)
}

test "a cut that's found at a stop is kept too, under a name that's free" {
  record(sound(8000))
  io.save("out/take.wav.before-cut.partial", "mine")
  ending = rescue_during(() => record(sound(44, 1)))
  expect ending.lines == [unfinished_row, line_for(8000, second_kept)]

  Disk.restart(each(0..4))
  expect Fs.files[first_kept] == "mine".bytes and Fs.files[second_kept] == sound(8000)
  expect Fs.files[partial] == sound(44, 1)
}

test "a rescue keeps its name after a cut, whichever other names have come or gone" {
  record(sound(8000))
  io.save("out/take.wav", "mine")
  ending = rescue_during(() => {
    io.rename("out/take.wav", "out/take-2.wav")
    record([])
  })

  expect ending.lines
    == ["3 unfinished out/take-2.wav.partial /take.wav", line_for(8000, first_kept)]
}

test "kept copies are listed in the order of the rows, and one file's don't count for another" {
  record(sound(8000))
  for number in [4, 5] { open_deleted(42, number, 11, "/take.wav") }
  Linux.files[11].contents = sound(9000)
  ending = rescue_during(() => {
    Linux.files[11].contents = []
    for number in [4, 5] { close_deleted(42, number) }
    wait()
    end_with([])
  })

  expect ending.lines[2..] == [
    line_for(8000, second_kept),
    "fd 4,5: kept 9000 bytes from before it was cut, in {first_kept}",
  ]
}

test "a skipped block before the cut still has what was copied earlier" {
  record(sound(30_000))
  ending = rescue_during(() => {
    Linux.files[10].bad_blocks = [1]
    end_with(sound(10_000))
  })

  expect ending.lines == [unfinished_row, line_for(30_000, first_kept)]
  expect Fs.files[partial] == sound(10_000)
}

test "between whichever two calls the cut comes, nothing from after it gets into the kept copy" {
  record(sound(8000))
  ending = rescue_during(() => {
    cut = Step { wait: each(0..40), inode: 10, action: :resize(:start) }
    Linux.steps = [cut, Step { wait: 0, inode: 10, action: :write(:mid_block, 7) }]
    wait()
  })

  expect ending.lines == [unfinished_row, line_for(8000, first_kept)]
  expect Fs.files[first_kept] == sound(8000) and Fs.files[partial] == Linux.files[10].contents
}

test "a cut while growth is being copied keeps just what had been copied" {
  record(sound(8000))
  _ = rescue_during(() => {
    record(sound(300_000))
    cut = Step { wait: each(0..50), inode: 10, action: :resize(:start) }
    Linux.steps = [cut]
    wait()
  })

  expect Fs.files[first_kept].size >= 8000 and sound(300_000).starts_with(Fs.files[first_kept])
}

test "a copy is kept on a full disk" {
  record(sound(8000))
  ending = rescue_during(() => {
    Fs.free_bytes = 0
    end_with([])
  })

  expect ending.lines == [complete_row, line_for(8000, first_kept)]
}

test "a copy that can't be kept yet stays as it is, even if the original grows again" {
  record(sound(8000))
  ending = rescue_during(() => {
    Fs.failing_syncs = 1000
    record([])
    wait()
    record(sound(9000, 1))
    wait()
    expect io.list_names("out") == ["take.wav.partial"] and Fs.files[partial] == sound(8000)
    Fs.failing_syncs = 0
    end_with(sound(9000, 1))
  })

  Disk.restart(0)
  expect ending.lines == [complete_row, line_for(8000, first_kept)]
  expect Fs.files[first_kept] == sound(8000) and Fs.files["out/take.wav"] == sound(9000, 1)
}

test "a copy that has just been removed is still kept" {
  record(sound(8000))
  ending = rescue_during(() => {
    io.remove_tree("out")
    end_with([])
  })

  expect ending.lines == [complete_row, line_for(8000, first_kept)]
  expect Fs.files[first_kept] == sound(8000)
}

const max_calls = 150

test "whichever call fails, the copy is kept once, and the rescue ends as it would have" {
  Fs.supports_new_renames = each(true, false)
  record(sound(8000))
  ending = rescue_during(() => {
    (call, before) = (each(0..max_calls), Linux.calls_tried)
    if each(true, false) { Fs.failing_calls = [call] } else { Linux.failing_call = before + call }
    record(sound(44, 1))
    wait()
    Fs.failing_calls = []
    end_with(sound(44, 1))
  })

  Disk.restart(0)
  expect ending.lines == [complete_row, line_for(8000, first_kept)]
  expect Fs.files[first_kept] == sound(8000) and Fs.files["out/take.wav"] == sound(44, 1)
  expect io.list_names("out").size == 2
}

const max_changes = 20

test "a copy is kept at a stop, after any one failure of the disk" {
  record(sound(8000))
  ending = rescue_during(() => {
    record(sound(44, 1))
    Fs.failing_changes = [each(0..max_changes)]
  })

  Disk.restart(0)
  expect ending.lines == [unfinished_row, line_for(8000, first_kept)]
  expect Fs.files[first_kept] == sound(8000)
}

test "a power cut while a copy is being kept loses nothing that was synced" {
  Fs.supports_new_renames = each(true, false)
  record(sound(8000))
  _ = rescue_during(() => {
    io.sync_tree("out")
    (change, before) = (each(0..=max_changes), Fs.changes_tried)
    Disk.power_loss_after = change
    end_with(sound(44, 1))
    if change == max_changes { expect Fs.changes_tried - before < max_changes }
  })

  Disk.restart(each(0..6))
  expect (Fs.files.get(first_kept) else Fs.files[partial]) == sound(8000)
  if Fs.files.get("out/take.wav") is some(finished) { expect finished == sound(44, 1) }
}

test "whatever has failed, the copy is kept once the trouble is over" {
  record(sound(8000))
  var rescue = rescue_of_first_file()
  _ = rescue.copy_into(out(), none)
  watched = io.open("out/take.wav.partial")
  record(sound(44, 1))
  simulate(
    () => for _ in 0..2 {
      _ = rescue.copy_into(out(), none) catch _ {}
    }
  )
  _ = rescue.copy_into(out(), none)

  left = watched.read_all()
  Disk.restart(Sim.below(9))
  [kept] = rescue.kept() else panic("it was cut once")
  saved = copy Fs.files[kept.path.display()]
  expect Fs.files.all((path, bytes) => not path.contains("before-cut") or bytes == saved)

  // After a failed sync the kernel may drop what it couldn't write, and then we can only warn.
  if saved != sound(8000) { expect saved == left and said("may have gaps").size == 1 }
}
