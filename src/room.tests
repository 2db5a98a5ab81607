import system { FakeDisk }
import unix { DiskSpace, FakeProcess }
import ./linux { Linux }
import ./machine { FakeLinux, close_deleted, open_deleted }
import ./news { Backlog, News }
import ./recordings { record, rescue_during, said, share_disk, sound, wait }

with Fs, Disk, FileInfo, FileControl = FakeDisk.new(), Linux = FakeLinux.new()
with unix.Process = FakeProcess.new(), News = Backlog.new()

const kib = 1024
const partial = "out/take.wav.partial"

fn record_on_a_small_disk() {
  record(sound(800 * kib))
  share_disk(10)
  Fs.free_bytes = 1000 * kib
}

fn reserve_for(available: Int) -> Offset? {
  space = DiskSpace { total: 1 << 40, free: 1 << 39, available, files: 0, files_free: 0 }
  FileInfo.disk_space.answer_next(:ok(space))
  var room = Room.new("out")
  room.look()
  room.look()
  room.reserve()
}

test reserve_for {
  0             => 0
  1_024_000     => 512_000
  2_147_483_646 => 1_073_741_823
  9_000_000_000 => 1_073_741_824
}

test "copying waits at the reserve, and ends once the writer has closed the file" {
  record_on_a_small_disk()
  ending = rescue_during(() => {
    expect 500 * kib <= Fs.free_bytes < 628 * kib and Linux.is_held(10)
    close_deleted(42, 3)
    wait()
  })

  expect ending.code == 0 and Fs.files["out/take.wav"] == sound(800 * kib)
  expect News.lines == [
    "rescue: fd 3: holding /take.wav",
    "rescue: the folder is on the same disk as a file that's being written, with 1000.0 KiB free",
    "rescue: leaving room for the writer. Copying goes on once there's more space, or it has closed its file",
    "rescue: fd 3: complete, in out/take.wav",
  ]
}

test "the last pass at a stop has no reserve" {
  record_on_a_small_disk()
  ending = rescue_during(() => { expect Fs.free_bytes >= 500 * kib })
  expect ending.lines == ["3 unfinished out/take.wav.partial /take.wav"]
  expect Fs.files[partial] == sound(800 * kib)
}

test "nothing is said or reserved for an original on another disk" {
  record(sound(800 * kib))
  Fs.free_bytes = 1000 * kib
  _ = rescue_during(() => { expect Fs.files[partial] == sound(800 * kib) })
  expect said("same disk").is_empty() and said("leaving room").is_empty()
}

test "nothing is said or reserved for an original that has no writer" {
  record_on_a_small_disk()
  Linux.links["/proc/42/fd/3"].can_write = false
  expect rescue_during(() => {}).code == 0
  expect said("same disk").is_empty() and said("leaving room").is_empty()
}

test "copying goes on when there's room, and waits again without saying so again" {
  record_on_a_small_disk()
  _ = rescue_during(() => {
    Fs.free_bytes += 300 * kib
    wait()
    expect Fs.files[partial] == sound(800 * kib) and Fs.free_bytes == 500 * kib
    record(sound(800 * kib + 1))
    wait()
    expect Fs.free_bytes == 500 * kib
  })

  expect said("same disk").size == 1 and said("leaving room").size == 1
}

test "another file's copy leaves room too, even for a writer that's elsewhere or hidden" {
  record(sound(800 * kib))
  if each(true, false) { Linux.links["/proc/42/fd/3"].can_write = false }
  open_deleted(42, 4, 11, "/log", can_write: false)
  open_deleted(43, 4, 11, "/log")
  if each(true, false) { Fs.denied = ["/proc/43/fd"] }
  share_disk(11)
  Fs.free_bytes = 1000 * kib
  ending = rescue_during(() => {
    expect Fs.free_bytes >= 500 * kib
    close_deleted(43, 4)
    wait()
    expect Fs.free_bytes == 200 * kib
  })

  expect ending.lines[1] == "4 complete out/log /log"
}

test "the reserve holds for a folder that has to be made, or made again" {
  record_on_a_small_disk()
  if each(true, false) { io.remove_tree("out") }
  _ = rescue_during(() => {
    expect Fs.free_bytes >= 500 * kib
    io.remove_tree("out")
    wait()
    expect Fs.free_bytes >= 500 * kib and Fs.files.has(partial)
  })
}

test "there's no reserve if the free space can't be learned" {
  record_on_a_small_disk()
  nothing = DiskSpace { total: 0, free: 0, available: 0, files: 0, files_free: 0 }
  is_refused = each(true, false)
  for _ in 0..6 {
    FileInfo.disk_space.answer_next(if is_refused { :failed(:unsupported) } else { :ok(nothing) })
  }

  _ = rescue_during(() => { expect Fs.files[partial] == sound(800 * kib) })
  expect said("same disk").size == 1 and said("leaving room").is_empty()
}

test "there's no reserve once the free space can't be learned any more" {
  record_on_a_small_disk()
  for _ in 0..7 { Disk.free_space.answer_next(:failed(:unsupported)) }
  _ = rescue_during(() => { expect Fs.files[partial] == sound(800 * kib) })
}
