// rescue list PID
import cli
import io
import system
import ./deleted
import ./display
import ./processes { Descriptors, Pid, Process }

// Recovers files that were deleted while a program still has them open.
type Command =
  | list(pid: Pid)  // show the deleted files that a process has open

Command is cli.Cli

// Why nothing could be done.
type CannotStart { message: Text }

fn inspect(pid: Pid) -> (Process, Descriptors) {
  {
    process = processes.find(pid) else fail CannotStart { message: "there's no process {pid}" }
    (process, process.descriptors())
  } catch io.Error(e) {
    hint = if e.reason is :denied { ". Run this as its user, or as root" } else { "" }
    fail CannotStart { message: "can't look at process {pid}: {e.reason}{hint}" }
  }
}

fn list(pid: Pid) -> u8 {
  (_, descriptors) = inspect(pid)
  for each in descriptors.unreadable {
    Log.line("rescue: can't look at descriptor {each.number}: {each.error}")
  }

  files = deleted.group(descriptors.deleted)
  if files.is_empty() {
    Log.line("rescue: found no deleted files open in process {pid}")
  } else {
    io.write_stdout(display.listing(files))
  }

  if descriptors.unreadable.is_empty() { 0 } else { 1 }
}

fn main() -> u8 {
  command = cli.read<Command>("rescue") catch e { return cli.report(e) }
  match command {
    :list(pid) => list(pid)
  } catch e {
    match e {
      CannotStart(why) => io.report(2, "rescue: {system.unquoted_line(why.message)}")
      io.Error(error) => io.report(3, "rescue: the output was lost: {error.reason}")
    }
  }
}
