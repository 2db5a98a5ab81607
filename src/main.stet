// rescue find PATH
// rescue recover PATH FOLDER
// rescue list PID
// rescue save PID FOLDER [FD...]
import cli
import io
import sockets
import system
import unix
import ./cuts
import ./deleted
import ./display
import ./drafts
import ./existing
import ./holds { is_wanted }
import ./inherited { Inherited }
import ./jobs { is_earned, is_finished }
import ./linux { Linux }
import ./mirror
import ./news
import ./numbering
import ./processes { Descriptors, Pid, Process }
import ./report { Outcome }
import ./rescue
import ./rounds
import ./scope { Scope, Unresolved }
import ./search
import ./session { Session }

// Nothing is overwritten. Files are only changed by these calls, each of which makes a new name,
// acts on a draft that's open already, or just syncs.
claim never uses files except [
  files.read,
  io.make_folders,
  io.create_new,
  io.rename_new,
  io.File.write_at,
  io.File.resize,
  io.File.sync,
  io.sync_parent,
  Disk.truncate_and_reopen,
  Disk.unlink,
  Linux,
]

// The only file that's ever removed is a draft that has just been created, has been kept under
// another name, or isn't needed since its original is already there.
claim never uses Disk.unlink except [
  drafts.Draft.create,
  drafts.try_folder,
  drafts.Draft.remove_name,
]

claim never uses drafts.Draft.remove_name except [
  cuts.keep_duplicate,
  drafts.Draft.successor,
  rescue.Rescue.settle_for,
]

// Only the read-only hold, a new draft and a file that's looked at are opened through the C code.
claim never uses Linux.open except [
  deleted.DeletedFile.hold,
  drafts.Draft.create,
  existing.is_match,
]

// No descriptor is closed behind its owner's back, but for those that the tool was started with.
claim never uses Linux.disable except [Inherited.give_up]

// A file's bytes are only changed by these four methods, which follow_or_finish may not call once
// it has synced or compared the draft. Each requires a draft that hasn't been kept.
claim never uses io.File.write_at except [drafts.Draft.write]
claim never uses io.File.resize except [drafts.Draft.resize]
claim never uses Linux.punch_hole except [drafts.Draft.clear]
claim never uses Disk.truncate_and_reopen except [drafts.Draft.restart_if_lost]

// A draft is never cut to under half of its length, unless a copy that's as long has been kept.
claim before drafts.Draft.resize(draft, size) inside mirror.Mirror.catch_up,
    mirror.Mirror.mend_all {
  any drafts.Draft.size(measured) returned had {
    measured.file.number == draft.file.number
      and (2 * size >= had or any earlier in draft.kept { earlier.size >= had })
  }
}

// A file is only ever created under a name that ends in .partial. That `path_of` keeps the name as
// it is, when it joins it to the folder, is only tested.
claim before io.create_new(path, _) inside drafts.Draft.create {
  last numbering.Numbering.path_of(_, name) returned joined
    and identical(joined, path)
    and name.ends_with(".partial")
}

// A block of zeros is never written as data, unless the disk has just refused to make it a hole.
claim before io.File.write_at(_, at, bytes) inside rounds.take_turns {
  mirror.spares_holes(at, bytes) or last Linux.punch_hole returned false
}

// There's no way to a finished name but through the checks in follow_or_finish. move_aside claims
// that the names that it gives end in .before-cut.partial.
claim never uses io.rename_new except [drafts.Draft.publish, drafts.Draft.move_aside]
claim never uses drafts.Draft.publish except [rescue.Rescue.follow_or_finish]

// Recovers files that were deleted while a program still has them open.
type Command =
  | find(path: cli.File)  // show the deleted open files that were at or below a path
  | recover(path: cli.File, folder: cli.File)  // rescue them all, laid out as they were
  | list(pid: Pid)  // show the deleted files that a process has open
  // copy them into a folder, or just those with these descriptors, until their writers close them
  | save(pid: Pid, folder: cli.File, fd: List<DescriptorNumber>)

type DescriptorNumber = Int where 0 <= it

Command is cli.Cli

// Why nothing could be done.
type CannotStart { message: Text }

fn inspect(pid: Pid) -> (Process, Descriptors) {
  {
    process = processes.find(pid) else fail CannotStart { message: "there's no process {pid}" }
    (process, process.descriptors())
  } catch io.Error(e) {
    hint = if e.reason is :denied { ". Run this as its user, or as root" } else { "" }
    fail CannotStart { message: "can't look at process {pid}: {e.reason}{hint}" }
  }
}

fn list(pid: Pid) -> u8 {
  (_, descriptors) = inspect(pid)
  for each in descriptors.unreadable {
    Log.line("rescue: can't look at descriptor {each.number}: {each.error}")
  }

  files = deleted.group(pid, descriptors.deleted)
  if files.is_empty() {
    Log.line("rescue: found no deleted files open in process {pid}")
  } else {
    io.write_stdout(display.listing(files, :one_process))
  }

  if descriptors.unreadable.is_empty() { 0 } else { 1 }
}

fn resolve(path: Str) -> Scope {
  Scope.resolve(system.raw_name_bytes(path)) catch e {
    reason = match e {
      Unresolved(:no_current_folder) => "the current folder has been removed, so give a full path"
      Unresolved(:link_loop) => "it leads through too many symbolic links"
      linux.Error(error) => "{error}"
    }

    fail CannotStart { message: "can't tell where {path} is: {reason}" }
  }
}

fn cannot_search(error: io.Error) -> CannotStart {
  CannotStart { message: "can't list the processes: {error.reason}" }
}

fn nothing_in(scope: Scope) -> Text {
  "found no deleted files open at or below {display.path(scope.path)}"
}

fn find(path: Str) -> u8 {
  scope = resolve(path)
  found = search.everywhere(scope, (_, _) => true) catch e { fail cannot_search(e) }
  found.say_hidden()
  news.print_backlog()
  for each in found.obscured {
    Log.line("rescue: can't look at descriptor {each.number} of process {each.pid}: {each.error}")
  }

  if found.files.is_empty() {
    Log.line("rescue: {system.unquoted_line(nothing_in(scope))}")
  } else {
    io.write_stdout(display.listing(found.files, :all_processes))
  }

  if found.obscured.is_empty() { 0 } else { 1 }
}

// A mistyped folder is refused at the start, while it's still quick to run the tool again. A full
// disk isn't, since the rescue can hold the files until there's room.
fn check_folder(folder: Path) {
  drafts.try_folder(folder) catch e {
    reason = match e {
      io.Error { reason: :full, .. } => return
      io.Error(error) => "{error.reason}"
      linux.Error(error) => "{error}"
    }

    fail CannotStart { message: "can't save in {folder.display()}: {reason}" }
  }
}

// Whether a draft has really been made in the folder, or the disk was too full for one.
spec fn was_tried(folder: Path) -> Bool {
  (any drafts.Draft.create(tried) returned _ { identical(tried.place.folder, folder) })
    or any drafts.Draft.create(tried) failed io.Error { reason: :full, .. } {
      identical(tried.place.folder, folder)
    }
}

fn find_inherited() -> Inherited {
  Inherited.find() catch e {
    fail CannotStart { message: "can't look at its own descriptors: {e.reason}" }
  }
}

// Returns the signal too, if one stopped it.
fn run_to_end(edit session: Session, folder: Path) -> (List<Outcome>, unix.SignalKind?) {
  if session.is_holding_any() { check_folder(folder) }

  // A lost terminal is no reason to let go of the files.
  sockets.ignore_signals([:hup], () => {
    sockets.until_signal([:int, :term], forever, () => news.print_during(() => session.run()))
  })
}

fn save(pid: Pid, folder: Path, chosen: [Int]) -> u8 {
  // Once the files are held, only a bad folder keeps the rescue from running to its end.
  claim after holds.from_process returned _ { Session.run returned _ or check_folder failed _ }
  claim before Signals.exit_with_signal(_) { Session.run returned _ }

  // Until then, it makes no print that could stand still until someone reads it.
  claim never uses Log
  claim never uses Linux.start_printing except [news.print_during]
  claim never uses Stdout except [io.write_stdout]
  claim before io.write_stdout(_) { Session.run returned _ }

  // The descriptors that are given up were ours before any hold was, so none of them is one.
  claim before Inherited.find() { holds.from_process never called }

  // Nothing is promised until a draft has really been made in the folder, unless the disk is full.
  claim before Session.run(running) { not running.is_holding_any() or was_tried(folder) }

  // The session that's run has all the holds that were taken.
  claim before Session.run(running) {
    any holds.from_process returned held { identical(held, running) }
  }

  // What's printed is the report. It has one row for each chosen file, and only says "complete" of
  // a copy that a turn has published or found already there.
  claim before io.write_stdout(printed) { last report.text returned text and printed == text.bytes }
  claim before report.text(outcomes, _) {
    every outcome in outcomes { is_earned(outcome) }
  }

  claim before report.text(outcomes, _) {
    last inspect(pid) returned found and every file in deleted.group(found.0.pid, found.1.deleted) {
      outcomes.count(outcome => outcome.subject == :file(file))
        == if is_wanted(file, chosen) { 1 } else { 0 }
    }
  }

  // The exit code is only 0 if every chosen file's copy was completed.
  claim if succeeds and result == 0 {
    last inspect(pid) returned found and every file in deleted.group(found.0.pid, found.1.deleted) {
      if is_wanted(file, chosen) { is_finished(file) }
    }
  }

  // Nor is it 0 if a descriptor was asked for that leads to no deleted file, or can't be looked at.
  claim if succeeds and result == 0 {
    last inspect(pid) returned found
      and every number in chosen { found.1.deleted.any(each => each.number == number) }
      and (found.1.unreadable.is_empty() or not chosen.is_empty())
  }

  inherited = find_inherited()
  (process, descriptors) = inspect(pid)
  var session = holds.from_process(process, descriptors, chosen, folder, inherited.count)
  inherited.give_up(session)
  (outcomes, signal) = run_to_end(edit session, folder)
  if outcomes.is_empty() {
    fail CannotStart { message: "found no deleted files open in process {pid}" }
  }

  prove every file in deleted.group(process.pid, descriptors.deleted) {
    if is_wanted(file, chosen) {
      any outcome in outcomes { outcome.subject == :file(file) }
    }
  } by {
    prove outcomes.count(outcome => outcome.subject == :file(file)) == 1
  }

  prove if chosen.is_empty() and descriptors.unreadable.first() is some(each) {
    outcomes.count(outcome => outcome.subject == :descriptor(each.number)) > 0
  }

  io.write_stdout(report.text(outcomes, session.view))
  if signal is some(received) { Signals.exit_with_signal(received) }
  report.exit_code(outcomes)
}

fn recover(path: Str, folder: Path) -> u8 {
  // These are as for `save`.
  claim after holds.from_search returned _ { Session.run returned _ or check_folder failed _ }
  claim before Signals.exit_with_signal(_) { Session.run returned _ }
  claim never uses Log
  claim never uses Linux.start_printing except [news.print_during]
  claim never uses Stdout except [io.write_stdout]
  claim before io.write_stdout(_) { Session.run returned _ }
  claim before Inherited.find() { holds.from_search never called }
  claim before Session.run(running) { not running.is_holding_any() or was_tried(folder) }

  claim before Session.run(running) {
    any holds.from_search returned gathered { identical(gathered.0, running) }
  }

  claim before io.write_stdout(printed) { last report.text returned text and printed == text.bytes }
  claim before report.text(outcomes, _) {
    every outcome in outcomes { is_earned(outcome) }
  }

  // Each file that was found has one row, and no other file has any.
  claim before report.text(outcomes, _) {
    last search.everywhere returned found and every file: deleted.DeletedFile {
      outcomes.count(outcome => outcome.subject == :file(file))
        == found.files.count(each => each == file)
    }
  }

  // No copy is made of a file from outside the path.
  claim before rescue.Rescue.new(file, _) {
    last resolve(path) returned resolved and resolved.has(file.path)
  }

  // The exit code is only 0 if each file's copy was completed, and none was obscured.
  claim if succeeds and result == 0 {
    last search.everywhere returned found
      and found.obscured.is_empty()
      and every file in found.files { is_finished(file) }
  }

  inherited = find_inherited()
  scope = resolve(path)
  var (session, found) = holds.from_search(scope, folder, inherited.count) catch e {
    fail cannot_search(e)
  }

  // Until this is done, standard error may be one of the originals.
  inherited.give_up(session)
  found.say_hidden()
  (outcomes, signal) = run_to_end(edit session, folder)
  if outcomes.is_empty() { fail CannotStart { message: nothing_in(scope) } }

  io.write_stdout(report.text(outcomes, session.view))
  if signal is some(received) { Signals.exit_with_signal(received) }
  report.exit_code(outcomes)
}

fn main() -> u8 {
  // A rescue that fails never exits with 0.
  claim every save returned code { result == code }
  claim if save failed _ { result != 0 }
  claim every recover returned code { result == code }
  claim if recover failed _ { result != 0 }

  // We can't tell who was able to reach a file before it was deleted.
  system.private_file_modes()

  command = cli.read<Command>("rescue") catch e { return cli.report(e) }
  match command {
    :find(path) => find(path.text())
    :recover(path, folder) => recover(path.text(), folder.path())
    :list(pid) => list(pid)
    :save(pid, folder, chosen) => save(pid, folder.path(), chosen.map(number => Int(number)))
  } catch e {
    news.print_backlog()
    match e {
      CannotStart(why) => io.report(2, "rescue: {system.unquoted_line(why.message)}")
      io.Error(error) => io.report(3, "rescue: the output was lost: {error.reason}")
    }
  }
}
