// Helpers for tests that run a whole session, and read what it says and leaves.

import io
import system { FakeDisk }
import tasks
import unix { FakeProcess }
import ./display { View }
import ./holds
import ./linux { Linux }
import ./machine { FakeLinux, open_deleted, process_42 }
import ./news { Backlog, News }
import ./report { Outcome }
import ./scope { Scope }
import ./session { Session }

with Fs, Disk, FileInfo, FileControl = FakeDisk.new(), Linux = FakeLinux.new()
with unix.Process = FakeProcess.new(), News = Backlog.new()

// Bytes that aren't zeros, and differ from block to block and from seed to seed.
pub fn sound(size: Size, seed: Size = 0) -> List<u8> {
  List.filled_by(size, at => u8(1 + (at + seed) % 251))
}

// Process 42 has take.wav open for writing at descriptor 3, and this is what's in it now.
pub fn record(contents: [u8]) {
  if not Linux.files.has(10) {
    io.make_folders("out")
    open_deleted(42, 3, 10, "/take.wav")
  }

  Linux.files[10].contents = contents
  Linux.files[10].changes += 1
}

// Puts a deleted file on the folder's disk.
pub fn share_disk(inode: Int) {
  folder = io.stat("out") else panic("`record` has made it")
  Linux.files[inode].device = folder.device
}

// Lets the tool take a few turns.
pub fn wait() { _ = tasks.sleep(2s) }

// Takes hold of process 42's files, as `save` does, for the folder out.
pub fn hold_files(chosen: [Int] = []) -> Session {
  process = process_42()
  holds.from_process(process, process.glance(), chosen, "out")
}

// The same, for all the files below /site, as `recover` does.
pub fn gather_site() -> Session {
  holds.from_search(Scope { path: copy "/site".bytes }, "out").0
}

// Runs the session, lets `writer` act once `delay` has passed, and then presses Ctrl-C.
pub fn stop_after<E>(
  edit session: Session,
  delay: Duration,
  writer: fn() fails E,
) -> List<Outcome> {
  tasks.race(
    () => session.run(),
    () => {
      _ = tasks.sleep(delay)
      writer()
    },
  ).0
}

// The lines of the report below its heading, with single spaces.
pub fn rows(outcomes: [Outcome], view: View = :one_process) -> List<Text> {
  report.text(outcomes, view).lines()[1..].map(line => line.words().list().join(" "))
}

pub data Ending { lines: List<Text>, code: u8 }

// Rescues process 42's files while `writer` runs, and stops at once if it's not done by then.
pub fn rescue_during<E>(writer: fn() fails E) -> Ending { run_during(hold_files(), writer) }

// The same, for all the files below /site.
pub fn recover_during<E>(writer: fn() fails E) -> Ending { run_during(gather_site(), writer) }

fn run_during<E>(take session: Session, writer: fn() fails E) -> Ending {
  var running = session
  outcomes = stop_after(edit running, 2s + 250ms, writer)  // That's between two turns.
  Ending { lines: rows(outcomes, running.view), code: report.exit_code(outcomes) }
}

pub fn said(words: Str) -> List<Text> { News.lines.filter(line => line.contains(words)) }
