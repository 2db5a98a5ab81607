import system { FakeDisk }
import unix { FakeProcess }
import ./linux { Linux }
import ./machine { FakeLinux, close_deleted }
import ./news { Backlog, News }
import ./recordings { record, rescue_during, said, sound, wait }

with Fs, Disk, FileInfo, FileControl = FakeDisk.new(), Linux = FakeLinux.new()
with unix.Process = FakeProcess.new(), News = Backlog.new()

type Start = Int where 0 <= it <= 20
type Tries = List<Bool> where it.size <= 12

test "a byte is skipped just if its latest try failed" (updates: List<(Start, Tries)>) {
  var skips = Skips.new(), model = List.filled(32, false)
  for (from, tries) in updates {
    var failed = List<Run>()
    for index, has_failed in tries {
      model[from + index] = has_failed
      if has_failed {
        failed.push(Run { from: from + index, to: from + index + 1 })
      }
    }

    skips.update(from, from + tries.size, failed)
    expect model == List.filled_by(32, at => skips.runs.any(run => run.from <= at < run.to))
    expect skips.damage()?.first == model.find(true)
    expect (skips.damage()?.bytes else 0) == model.count(has_failed => has_failed)
    for at in 1..skips.runs.size { expect skips.runs[at - 1].to < skips.runs[at].from }
  }
}

const partial = "out/take.wav.partial"

test "a block that can't be read is a hole, in a copy that stays unfinished" {
  record(sound(20_480))
  Linux.files[10].bad_blocks = [1]
  ending = rescue_during(() => {
    close_deleted(42, 3)
    wait()
    expect Linux.is_held(10)
  })

  expect ending.lines == ["3 unfinished out/take.wav.partial /take.wav"] and ending.code == 1
  expect said("can't be read") == ["rescue: fd 3: 4096 bytes can't be read, from offset 4096"]
  expect Fs.files[partial] == sound(4096) + List.filled(4096, u8(0)) + sound(20_480)[8192..]
}

test "a copy is complete once its skipped block can be read" {
  record(sound(20_480))
  Linux.files[10].bad_blocks = [1]
  ending = rescue_during(() => {
    close_deleted(42, 3)
    wait()
    Linux.files[10].bad_blocks = []
    wait()
  })

  expect ending.lines == ["3 complete out/take.wav /take.wav"] and ending.code == 0
  expect Fs.files["out/take.wav"] == sound(20_480)
}

test "a skipped block keeps what was copied earlier, and is never taken to be right" {
  record(sound(20_480))
  seed = each(0, 1)
  ending = rescue_during(() => {
    Linux.files[10].bad_blocks = [1]
    record(sound(200_000, seed))
    if each(true, false) { close_deleted(42, 3) }
    if each(true, false) { wait() }
  })

  expect ending.code == 1 and said("can't be read").size == 1
  expect Fs.files[partial] == sound(4096, seed) + sound(8192)[4096..] + sound(200_000, seed)[8192..]
}

test "growth is copied past the damage, which is told again just when it changes" {
  record(sound(17_000))
  Linux.files[10].bad_blocks = [1, 4]
  ending = rescue_during(() => {
    record(sound(30_000))
    wait()
    expect Fs.files[partial][20_480..] == sound(30_000)[20_480..]
    Linux.files[10].bad_blocks = [4]
    wait()
    record(sound(16_000))
    close_deleted(42, 3)
    wait()
  })

  expect ending.code == 0 and Fs.files["out/take.wav"] == sound(16_000)
  expect said("can't be read") == [
    "rescue: fd 3: 4712 bytes can't be read, from offset 4096",
    "rescue: fd 3: 8192 bytes can't be read, from offset 4096",
    "rescue: fd 3: 4096 bytes can't be read, from offset 16384",
  ]
}

test "a disk that fails to say where the data is doesn't keep it from being copied" {
  record(sound(20_480))
  for _ in 0..100 { Linux.next_data.answer_next(linux.Error { number: 5 }) }
  Linux.files[10].bad_blocks = [0]
  _ = rescue_during(() => for _ in 0..20 { wait() })
  expect Fs.files[partial][4096..] == sound(20_480)[4096..] and said("trying again").is_empty()
}
