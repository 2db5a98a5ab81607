import io
import sim
import system { FakeDisk }
import tasks
import unix { FakeProcess }
import ./holds
import ./linux { Linux }
import ./machine { FakeLinux, Step, close_all, open_deleted, process_42 }
import ./news { Backlog, News }
import ./recordings { gather_site, hold_files, rows, stop_after }

with Fs, Disk, FileInfo, FileControl = FakeDisk.new(), Linux = FakeLinux.new()
with unix.Process = FakeProcess.new(), News = Backlog.new()

const first_text = "first ".repeat(1000)
const second_text = "second ".repeat(1000)

// Process 42 is writing two files of the same name, and a third of that name is in the folder.
fn two_recordings(chosen: [Int] = []) -> Session {
  io.make_folders("out")
  io.save("out/take.wav", "mine")
  open_deleted(42, 3, 10, "/take.wav")
  open_deleted(42, 4, 11, "/take.wav")
  open_deleted(42, 5, 10, "/take.wav")
  Linux.files[10].contents = copy first_text.bytes
  Linux.files[11].contents = copy second_text.bytes
  hold_files(chosen)
}

// Runs until the end, or presses Ctrl-C after a minute.
fn Session.run_a_while(edit self) -> List<Outcome> {
  stop_after(edit self, 1m, () => {})
}

fn expect_complete_copies_are_right(outcomes: [Outcome]) {
  expect outcomes.map(outcome => outcome.subject.label(:one_process)) == ["fd 3,5", "fd 4"]
  for index, text in [first_text, second_text] {
    if outcomes[index].verdict is :complete(path) { expect Fs.files[path.display()] == text.bytes }
  }
}

// True if nothing in the folder could be taken for a finished copy without being one.
fn is_folder_honest() -> Bool {
  Fs.files["out/take.wav"] == "mine".bytes and Fs.files.all((path, contents) => {
    not path.starts_with("out/take-")
      or path.ends_with(".partial")
      or contents == first_text.bytes
      or contents == second_text.bytes
  })
}

test "one file's end doesn't wait for another's, and a stop is reported" {
  var session = two_recordings()
  Linux.steps = [Step { wait: 100, inode: 11, action: :close }]
  outcomes = session.run_a_while()
  expect rows(outcomes)
    == ["3,5 unfinished out/take-2.wav.partial /take.wav", "4 complete out/take-3.wav /take.wav"]

  expect report.exit_code(outcomes) == 1 and not Linux.is_held(11)
  expect News.lines == [
    "rescue: fd 3,5: holding /take.wav",
    "rescue: fd 4: holding /take.wav",
    "rescue: fd 3,5: copied so far, and waiting for process 42 to close it",
    "rescue: fd 4: copied so far, and waiting for process 42 to close it",
    "rescue: fd 4: complete, in out/take-3.wav",
    "rescue: stopping, after one last pass. Press Ctrl-C again to quit at once",
  ]
}

test "choosing both descriptors of one file gives one rescue" {
  var session = two_recordings([5, 3, 9, 9])
  close_all(42)
  expect rows(session.run()) == ["3,5 complete out/take-2.wav /take.wav", "9 not rescued - -"]
}

test "a file that can't be held is reported, and the others are still rescued" {
  Linux.open.answer_next(linux.Error { number: 13 })
  Linux.open.answer_next(linux.gone)
  var session = two_recordings()
  close_all(42)
  expect rows(session.run())
    == ["3,5 not rescued - /take.wav", "4 complete out/take-2.wav /take.wav"]
  expect News.lines[0] == "rescue: fd 3,5: can't be rescued: permission denied"
}

test "a descriptor that can't be looked at is reported once, if it was asked for" {
  for number in [3, 4] {
    open_deleted(42, number, number, "/take.wav", can_write: false)
  }

  Linux.pin.answer_next(linux.Error { number: 5 })
  process = process_42()
  chosen: List<Int> = each([], [3, 4, 3], [4])
  var session = holds.from_process(process, process.descriptors(), chosen, "out")
  missed: List<Text> = if chosen == [4] { [] } else { ["3 not rescued - -"] }
  expect rows(session.run()) == missed + ["4 complete out/take.wav /take.wav"]
}

test "files beyond a third of the limit on open files are reported, and not held" {
  unix.Process.resource_limit.answer_next(:ok(32 + 3, 1000))
  var session = two_recordings()
  expect Linux.is_held(10) and not Linux.is_held(11)
  close_all(42)
  expect rows(session.run())
    == ["3,5 complete out/take-2.wav /take.wav", "4 not rescued - /take.wav"]
}

test "files are held through a full disk, long after their writer has gone" {
  var session = two_recordings()
  close_all(42)
  Fs.free_bytes = each(0, 5000)
  (outcomes, _) = tasks.all(
    () => session.run(),
    () => {
      _ = tasks.sleep(1m)
      expect Linux.is_held(10) and Linux.is_held(11)
      Fs.free_bytes = 1_000_000
    },
  )

  expect report.exit_code(outcomes) == 0
  expect_complete_copies_are_right(outcomes)
}

const max_changes = 20

test "a rescue makes fewer than max_changes changes, so failing each of those tries them all" {
  var session = two_recordings()
  close_all(42)
  before = Fs.changes_tried
  _ = session.run()
  expect Fs.changes_tried - before < max_changes
}

test "after any one failure of the disk, the copies are completed, and survive a power cut" {
  var session = two_recordings()
  close_all(42)
  Fs.failing_changes = [each(0..max_changes)]
  outcomes = session.run_a_while()
  expect report.exit_code(outcomes) == 0

  Disk.restart(each(0..4))
  expect_complete_copies_are_right(outcomes)
  expect is_folder_honest()
}

test "a power cut at any point leaves no wrong copy under a finished name" {
  var session = two_recordings()
  close_all(42)
  Disk.power_loss_after = each(0..max_changes)
  outcomes = session.run_a_while()
  Disk.restart(each(0..6))
  expect_complete_copies_are_right(outcomes)
  expect is_folder_honest()
}

const max_disk_calls = 80
const max_linux_calls = 60

test "a rescue stays within max_disk_calls and max_linux_calls, so failing each tries them all" {
  var session = two_recordings()
  close_all(42)
  Fs.failing_calls = [max_disk_calls - 1]
  before = Linux.calls_tried
  _ = session.run()
  expect not Fs.failing_calls.is_empty() and Linux.calls_tried - before < max_linux_calls
}

test "whichever call fails, even one that only looks, both copies are completed" {
  var session = two_recordings()
  close_all(42)
  if each(true, false) {
    Fs.failing_calls = [each(0..max_disk_calls)]
  } else {
    Linux.failing_call = Linux.calls_tried + each(0..max_linux_calls)
  }

  outcomes = session.run_a_while()
  expect report.exit_code(outcomes) == 0

  Fs.failing_calls = []
  Disk.restart(0)
  expect_complete_copies_are_right(outcomes)
  expect is_folder_honest()
  expect Fs.files.count(
    (path, _) => path.starts_with("out/take-") and not path.ends_with(".partial")
  ) == 2
}

// A simulation only tries all of its faults if it's short. So errors are left to the tests on
// either side of this one.
test "whatever the disk does, a copy that's called complete has the right bytes" {
  var session = two_recordings()
  close_all(42)
  outcomes = simulate(except: [:error], () => session.run_a_while())
  Disk.restart(Sim.below(9))
  expect_complete_copies_are_right(outcomes)
  expect is_folder_honest()
}

// A turn may last a day, if a call is lost.
fn wait_until(is_done: fn() -> Bool) {
  var step = 100ms
  while not is_done() and tasks.sleep(step) is :woke { step = step * 2 }
}

test "whatever has failed, the copy is completed once the trouble is over" {
  var session = two_recordings([4])
  close_all(42)
  (outcomes, _) = tasks.race(
    () => session.run(),
    () => {
      // Each turn begins with this call.
      simulate(() => wait_until(() => Linux.make_readable.calls.size > 3))
      expect is_folder_honest()
      _ = tasks.sleep(1m)
    },
  )

  [outcome] = outcomes else panic("one file was chosen")
  Disk.restart(Sim.below(9))
  expect outcome.verdict is :complete(path) and Fs.files[path.display()] == second_text.bytes
  expect is_folder_honest()
}

test "a writer that was seen in the listing is waited for, even if it's hidden from then on" {
  Linux.tells_of_writers = false
  var session = two_recordings([4])
  Fs.denied = ["/proc/42/fd"]
  expect rows(session.run_a_while()) == ["4 unfinished out/take-2.wav.partial /take.wav"]
}

test "whatever fails, a file that's still being written stays held, and isn't called complete" {
  Linux.tells_of_writers = false
  var session = two_recordings([4])

  // It says "holding", and then something at the end of its first turn.
  (outcomes, _) =
    tasks.race(() => session.run(), () => simulate(() => wait_until(() => News.lines.size > 1)))
  expect Linux.is_held(11) and outcomes[0].verdict is not :complete(_)
  expect not Fs.files.has("out/take-2.wav")
}

// This is long enough for the copy to be made, and ends between two turns.
const a_while = 1m + 100ms

test "a stop doesn't report a copy that has been removed, and can't be made again" {
  var session = two_recordings([4])
  outcomes = stop_after(edit session, a_while, () => {
    io.remove_tree("out")
    io.save("out", "a file")
  })

  expect rows(outcomes) == ["4 not rescued - /take.wav"]
}

type Mishap = nothing | removed | replaced | folder_moved

test "whatever has become of the copy, a stop calls it unfinished just if it's there" {
  var session = two_recordings([4])
  partial = "out/take-2.wav.partial"
  outcomes = stop_after(edit session, a_while, () => {
    match each(Mishap.all) {
      :nothing => {}
      :removed => io.remove("out/take-2.wav.partial")
      :replaced => io.save("out/take-2.wav.partial", "theirs")
      :folder_moved => io.rename("out", "elsewhere")
    }

    Linux.files[11].contents.extend("more")
    Fs.failing_changes = [each(0..6)]
  })

  if outcomes[0].verdict is :unfinished(path) {
    expect Fs.files.get(path.display()) is some(kept) and Linux.files[11].contents.starts_with(kept)
  } else {
    expect not Fs.files.has(partial) or Fs.files[partial] == "theirs".bytes
  }
}

test "an unfinished copy survives a power cut after the stop, even if the last pass failed" {
  set_time_limit(120s)
  var session = two_recordings([4])
  outcomes = stop_after(edit session, a_while, () => {
    growth = "more".repeat(each(0, 5000))
    Linux.files[11].contents.extend(growth)
    if each(false, true) { Fs.free_bytes = 0 }
    Linux.failing_call = Linux.calls_tried + each(0..20)
  })

  expect rows(outcomes) == ["4 unfinished out/take-2.wav.partial /take.wav"]
  left = copy Fs.files["out/take-2.wav.partial"]
  expect left.starts_with(second_text)
  Disk.restart(each(0..3))
  expect Fs.files.get("out/take-2.wav.partial") == left
}

// Looking at one process takes about 1,000 calls.
test "a file is held before the next process is looked at" {
  open_deleted(41, 3, 10, "/site/log")
  open_deleted(57, 3, 11, "/elsewhere")
  Linux.steps = [Step { wait: 1200, inode: 10, action: :close }]
  var session = gather_site()
  expect Linux.steps.is_empty() and not Linux.is_held(11)
  expect rows(session.run(), :all_processes) == ["41:3 complete out/log /site/log"]
}

test "if a file can't be held through one process, another serves" {
  open_deleted(41, 40, 10, "/site/first", can_write: false)
  open_deleted(57, 40, 10, "/site/second", can_write: false)
  has_gone = each(true, false)
  Linux.open.answer_next(if has_gone { linux.gone } else { linux.denied })
  var session = gather_site()
  row = if has_gone {
    "57:40 complete out/second /site/second"
  } else {
    "41:40,57:40 complete out/first /site/first"
  }

  expect rows(session.run(), :all_processes) == [row]
}

test "a file that can't be held through any process is reported once, for the reason that says most" {
  for pid in [41, 57] { open_deleted(pid, 40, 10, "/site/log") }
  (error, news) = each((linux.gone, "it was closed too soon"), (linux.denied, "permission denied"))

  Linux.open.answer_next(error)
  Linux.open.answer_next(linux.gone)
  var session = gather_site()
  expect session.run().size == 1 and not io.exists("out")
  expect News.lines == ["rescue: pid 41 fd 40: can't be rescued: {news}"]
}

test "what the search can't hold or look at has its row among the others" {
  unix.Process.resource_limit.answer_next(:ok(32 + 3, 1000))
  for (pid, name) in [(41, "b"), (57, "c"), (60, "a")] {
    open_deleted(pid, 3, pid, "/site/{name}", can_write: false)
  }

  Linux.pin.answer_next(linux.io_error)
  var session = gather_site()
  expect rows(session.run(), :all_processes)
    == ["60:3 not rescued - /site/a", "41:3 not rescued - /site/b", "57:3 complete out/c /site/c"]
  expect News.lines[0].contains("pid 60 fd 3: can't be rescued: too many files")
}

test "every holder that can write is waited for, even if it's hidden before the first turn" {
  Linux.tells_of_writers = false
  open_deleted(41, 3, 10, "/site/log", can_write: false)
  open_deleted(57, 5, 10, "/site/log")
  var session = gather_site()
  Fs.denied = ["/proc/57/fd"]
  expect rows(session.run_a_while(), :all_processes)
    == ["41:3,57:5 unfinished out/log.partial /site/log"]
}
