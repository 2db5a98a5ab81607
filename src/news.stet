// The progress lines. A rescue only adds them to a backlog, and another task prints them, so that
// a pager or a paused terminal holds up nothing else.

must only panic explicitly

import tasks
import ./linux { Linux }

pub port News {
  say(line: LogLine)
  say_once(line: LogLine)
  has_lines() readonly -> Bool
  take_lines() -> List<Text>

  // Tells the task that's printing that there will be no more.
  close()
  is_closed() readonly -> Bool
}

default News = Backlog.new()

pub shared type Backlog {
  pub readonly lines: List<Text> = [],
  said_once: Set<Text> = Set(),
  has_closed: Bool = false,
}

pub fn Backlog.new() -> Backlog { Backlog {} }

// Each batch of lines takes a thread, so they're left to gather for this long.
const pause = 20ms
const changed = tasks.Notify.new()

pub Backlog is News {
  fn say(edit self, line: LogLine) {
    @lines.push("{line}")
    changed.wake_all()
  }

  fn say_once(edit self, line: LogLine) {
    if @said_once.add("{line}") { @say(line) }
  }

  fn has_lines(self) -> Bool { not @lines.is_empty() }
  fn take_lines(edit self) -> List<Text> { replace(edit @lines, []) }

  fn close(edit self) {
    @has_closed = true
    changed.wake_all()
  }

  fn is_closed(self) -> Bool { @has_closed }
}

// Prints what's said while `work` runs, and returns once it has all been taken, even after a
// cancel.
pub fn print_during<R>(work: fn() -> R) -> R {
  tasks.all(
    () => {
      result = work()
      News.close()
      result
    },
    () => tasks.uncanceled(forever, print_until_closed),
  ).0
}

fn print_until_closed() {
  while changed.wait_until(forever, () => News.has_lines() or News.is_closed()) {
    is_last = News.is_closed()
    print_backlog()
    if is_last { return }
    _ = changed.wait_until(pause, () => News.is_closed())
  }
}

// Waits until the lines that have been said so far are written.
pub fn print_backlog() {
  lines = News.take_lines()
  if lines.is_empty() { return }
  linux.wait_for(Linux.start_printing(lines.join("\n") + "\n")) catch _ {}
}
