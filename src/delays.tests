// What mustn't keep a file from being held and followed.

import io
import sim { Sim }
import system { FakeDisk }
import tasks
import unix { FakeProcess }
import ./linux { Linux }
import ./machine { FakeLinux, close_all, close_deleted, open_deleted }
import ./news { Backlog, News }
import ./recordings { record, recover_during, rescue_during, said, sound }

with Fs, Disk, FileInfo, FileControl = FakeDisk.new(), Linux = FakeLinux.new()
with unix.Process = FakeProcess.new(), News = Backlog.new()

fn copy_of(name: Str) -> List<u8>? {
  Fs.files.get("out/{name}") else Fs.files.get("out/{name}.partial")
}

// How many tens of seconds a file's lease lasts.
type Lease = Int where 0 <= it <= 4

test "each file is copied as soon as it can be read, whichever others have leases" (
  leases: [Lease; 3],
  is_by_path: Bool,
) {
  for at, lease in leases {
    open_deleted(42, 40 + at, 40 + at, "/site/{at}")
    Linux.files[40 + at].contents = sound(100, seed: at)
    Linux.files[40 + at].leased_until = lease * 10_000
  }

  ending = if is_by_path {
    recover_during(() => check_leases(leases))
  } else {
    rescue_during(() => check_leases(leases))
  }

  expect ending.code == 0
}

fn check_leases(leases: [Lease]) {
  close_all(42)
  for passed in 0..=4 {
    expect Sim.now() < passed * 10_000 + 4000
    for at, lease in leases {
      expect copy_of("{at}") == if lease <= passed { sound(100, seed: at) } else { none }
    }

    _ = tasks.sleep(10s)
  }
}

test "a stop doesn't wait for a lease, but copies a file whose lease has just ended" {
  record(sound(100))
  Linux.files[10].leased_until = 45_000
  has_ended = each(true, false)
  ending = rescue_during(() => if has_ended { Linux.files[10].leased_until = 0 })
  expect said("give up its lease").size == 1
  if has_ended {
    expect ending.lines == ["3 unfinished out/take.wav.partial /take.wav"]
    expect copy_of("take.wav") == sound(100)
  } else {
    expect ending.lines == ["3 not rescued - /take.wav"] and copy_of("take.wav") is none
    expect said("still has a lease").size == 1
  }
}

// What there is to do for a large file.
type Work = copy_it | find_it_there | follow_it | follow_a_cut

const large = sound(1_500_000)

// Each pass over one of these takes over a second.
fn open_large(number: Int, work: Work) {
  open_deleted(42, number, number, "/site/{number}", can_write: work is :follow_it | :follow_a_cut)
  Linux.files[number].contents = large
  Linux.files[number].ms_per_read = 90
  if work is :find_it_there { io.save("out/{number}", large) }
}

test "a log is followed within a second, whatever is being done for the files on either side" (
  before: Work?,
  after: Work?,
) {
  set_time_limit(120s)
  io.make_folders("out")
  Linux.ms_per_sync = 2000
  others = [(40, before), (42, after)]
  for (number, work) in others {
    if work is some(some_work) { open_large(number, some_work) }
  }

  open_deleted(42, 41, 41, "/site/41")
  ending = rescue_during(() => {
    for step in 0..20 {
      for (number, work) in others {
        if step == 6 and work == :follow_a_cut { Linux.files[number].contents.truncate(700_000) }
        if step == 10 { close_deleted(42, number) }
      }

      Linux.files[41].contents.push('.')
      _ = tasks.sleep(1s)
      expect copy_of("41") == Linux.files[41].contents
      expect Sim.now() < 3500 + 1200 * step + 500
    }

    close_all(42)
    _ = tasks.sleep(2s)
  })

  expect ending.code == 0
  for (number, work) in others {
    if work is not none { expect copy_of("{number}") == Linux.files[number].contents }
  }
}

test "large files don't share out a disk that has room for only one of them" {
  for number in [40, 41] { open_large(number, :copy_it) }
  open_deleted(42, 42, 42, "/site/42", can_write: false)
  Linux.files[40].ms_per_read = 150
  Fs.free_bytes = 2_000_000
  ending = rescue_during(() => {
    expect Fs.files.has("out/42") and not Fs.files.has("out/40")
    _ = tasks.sleep(5s)
  })

  expect ending.lines == [
    "40 complete out/40 /site/40",
    "41 unfinished out/41.partial /site/41",
    "42 complete out/42 /site/42",
  ]
}

test "namesakes that are compared side by side don't both match one file" {
  io.make_folders("out")
  io.save("out/log", large[..400_000])
  for number in [40, 41] {
    open_deleted(42, number, number, "/log", can_write: false)
    Linux.files[number].contents = large[..400_000]
    Linux.files[number].ms_per_read = 90
  }

  expect rescue_during(() => { _ = tasks.sleep(5s) }).lines
    == ["40 complete out/log /log", "41 complete out/log-2 /log"]
}

test "at a stop, a log's last pass doesn't wait for a large file's" {
  open_large(40, each(:copy_it, :follow_it))
  Linux.files[40].ms_per_read = 400
  open_deleted(42, 41, 41, "/site/41")
  _ = tasks.all(
    () => rescue_during(() => Linux.files[41].contents = sound(100)),
    () => {
      _ = tasks.sleep(4s)
      expect said("stopping").size == 1 and copy_of("41") == sound(100) and copy_of("40") != large
    },
  )

  expect copy_of("40") == large
}

test "in whatever order the tasks run, each file gets its copy, and a stop reaches them all" {
  io.make_folders("out")
  for number in [40, 41, 42] {
    open_deleted(42, number, number, "/log", can_write: number == 42)
    Linux.files[number].contents = large[number..140_000]
    Linux.files[number].ms_per_read = 10
  }

  expect simulate(only: [], () => rescue_during(() => {})).lines == [
    "40 complete out/log /log",
    "41 complete out/log-2 /log",
    "42 unfinished out/log-3.partial /log",
  ]

  for number, name in ["log", "log-2", "log-3"] {
    expect copy_of(name) == large[40 + number..140_000]
  }
}
