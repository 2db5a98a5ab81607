import sockets { FakeSignals }
import system { FakeDisk, FakeLog, FakeStdout }
import tasks
import unix { FakeProcess }
import ./machine { FakeLinux, close_deleted, inherit, open_deleted }

with Fs, Disk, FileInfo, FileControl = FakeDisk.new(), Linux = FakeLinux.new(), Log = FakeLog.new()

with unix.Process = FakeProcess.new(), Signals = FakeSignals.new(), Stdout = FakeStdout.new()

fn recording(can_write: Bool) {
  Fs.files["/proc/self/fd/0"] = []
  open_deleted(42, 3, 10, "/take.wav", can_write)
  Linux.files[10].contents = copy "sound".bytes
}

fn printed() -> Text { Stdout.out.utf8_lossy() }

test "a complete copy is reported, and the exit code is 0" {
  recording(can_write: false)
  expect save(42, "out", []) == 0 and Fs.files["out/take.wav"] == "sound".bytes
  expect printed() == "FD  RESULT    COPY          WAS\n3   complete  out/take.wav  /take.wav\n"
}

test "one miss beside a complete copy makes the exit code 1" {
  recording(can_write: false)
  expect save(42, "out", [3, 9]) == 1 and Fs.files["out/take.wav"] == "sound".bytes
}

test "a writer is waited for, and a hangup doesn't end that" {
  recording(can_write: true)
  Signals.after(1m, :hup)
  (code, _) = tasks.all(
    () => save(42, "out", []),
    () => {
      _ = tasks.sleep(10m)
      expect Linux.is_held(10) and not Fs.files.has("out/take.wav")
      close_deleted(42, 3)
    },
  )

  expect code == 0
}

test "a rescue goes on to its end while its lines aren't read, and they all come out later" {
  recording(can_write: true)
  Linux.output_paused_until = 60_000
  is_by_path = each(true, false)
  (code, _) = tasks.all(
    () => if is_by_path { recover("/", "out") } else { save(42, "out", []) },
    () => {
      _ = tasks.sleep(5s)
      close_deleted(42, 3)
      _ = tasks.sleep(2s)
      expect Fs.files["out/take.wav"] == "sound".bytes and not Linux.is_held(10) and printed() == ""
    },
  )

  label = if is_by_path { "rescue: pid 42 fd 3" } else { "rescue: fd 3" }
  expect code == 0
    and Linux.printed_errors == [
      "{label}: holding /take.wav",
      "{label}: copied so far, and waiting for process 42 to close it",
      "{label}: complete, in out/take.wav",
    ]
}

test "a disk that's too full for the folder at the start doesn't end the hold" {
  recording(can_write: false)
  Fs.mkdir_above.answer_next(:failed(:full))
  expect save(42, "out", []) == 0 and Fs.files["out/take.wav"] == "sound".bytes
}

test "a disk that's too full for a file at the start doesn't end the hold" {
  recording(can_write: false)
  io.make_folders("out")
  Disk.open.answer_next(:failed(:full))
  expect save(42, "out", []) == 0 and Fs.files["out/take.wav"] == "sound".bytes
  expect not Linux.printed_errors.any(line => line.contains("trying again"))
}

test "a folder that can't be used at the start ends the hold, before anything is promised" {
  recording(can_write: true)
  Fs.denied = ["out"]
  expect save(42, "out", []) fails CannotStart { .. }
  expect Log.lines.is_empty() and Linux.printed_errors.is_empty() and printed() == ""
}

// Two rescues that each kept the other's file open would wait for each other for ever.
test "the tool is no writer of a file that it inherits, unless its own output goes there" {
  recording(can_write: true)
  open_deleted(42, 4, 11, "/unchosen")
  (number, inode) = (each(0, 1, 2, 3, 50), each(10, 11))
  inherit(number, inode)
  (code, _) = tasks.all(
    () => save(42, "out", [3]),
    () => {
      _ = tasks.sleep(1m)
      expect Linux.links.has("/proc/self/fd/{number}") == (inode == 11 and number is 1 | 2)
      close_deleted(42, 3)
    },
  )

  expect code == 0
}

test "find shows three of a file's holders, and counts the rest and the hidden processes" {
  for (pid, number) in [(41, 3), (41, 4), (57, 5), (60, 3), (61, 3), (62, 3), (70, 3), (71, 3)] {
    open_deleted(pid, number, 10, "/w/site/take.wav")
  }

  Fs.denied = ["/proc/70/fd", "/proc/71/fd"]
  expect find("site") == 0
  expect printed().lines() == [
    "HOLDERS            SIZE  ON DISK  WAS",
    "41:3,57:5,60:3,+2   0 B      0 B  /w/site/take.wav",
  ]

  expect Linux.printed_errors == ["rescue: couldn't look at 2 processes, but root can"]
}

test "find exits with 1 if a matching descriptor can't be looked at" {
  recording(can_write: true)
  Linux.pin.answer_next(linux.io_error)
  expect find("/take.wav") == 1 and Log.lines[0].contains("descriptor 3 of process 42")
}

test "a process that recover can't look at is mentioned, and doesn't change the exit code" {
  recording(can_write: false)
  open_deleted(43, 3, 11, "/other")
  Fs.denied = ["/proc/43/fd"]
  expect recover("/", "out") == 0 and Fs.files["out/take.wav"] == "sound".bytes
  expect Linux.printed_errors[0] == "rescue: couldn't look at 1 process, but root can"
  expect printed().lines()
    == ["HOLDERS  RESULT    COPY          WAS", "42:3     complete  out/take.wav  /take.wav"]
}
