// Finds out who can still change a file. There are two witnesses, and each sees what the other
// misses. /proc names the processes that we may look at, and the kernel may say if there's any
// writer at all.

must only panic explicitly

import tasks
import ./deleted { DeletedFile }
import ./lending { Lender }
import ./linux { File, Identity, Linux }
import ./processes { Files, Mapping, Pid, Writable }

// How /proc shows a file.
data Sought { identity: Identity, path: [u8] }

// The files that one process can write, as far as we were allowed to see.
// Unless it `is_thorough`, a descriptor that was on the move may have been missed.
data Reach { open: Writable = Writable {}, mapped: List<Mapping> = [], is_thorough: Bool }

// Returns none if we can't tell.
fn Reach.has(self, file: Sought) -> Bool? {
  mappings = @mapped.filter(mapping => is_of(mapping, file))
  if @open.files.has(file.identity) or mappings.any(each => each.can_write == true) { return true }
  if @open.is_whole and mappings.all(each => each.can_write == false) { false } else { none }
}

// On Btrfs and overlays a mapping shows another device than stat does, so its name may stand in.
fn is_of(mapping: Mapping, file: Sought) -> Bool {
  mapping.identity.inode == file.identity.inode
    and (mapping.identity.device == file.identity.device or mapping.path == file.path)
}

fn reach_of(pid: Pid, among: Files, is_thorough: Bool) -> Reach {
  {
    process = processes.find(pid) else return Reach { is_thorough }
    open = process.writable(among, is_thorough)
    Reach { open, mapped: process.shared_mappings(among), is_thorough }
  } catch e {
    Reach { open: Writable { is_whole: e.reason is :missing }, is_thorough }
  }
}

// One look at the machine. Each process is read at most twice, however many files are asked about.
pub type Survey { among: Files, reaches: Map<Pid, Reach> = Map(), everyone: List<Pid>? = none }

pub fn Survey.new(among: Files = :deleted) -> Survey { Survey { among } }

pub fn look_afresh() { Lender<Survey>.borrow(survey => survey = Survey.new()) }

// Returns some of the file's writers, if any can be found. `known` is the last answer, and the
// whole machine is only searched once those have all closed the file, unless it `must_search`.
pub fn Survey.writers_of(
  edit self,
  file: DeletedFile,
  held: File,
  known: [Pid],
  must_search: Bool = false,
) -> List<Pid> {
  @find(Sought { identity: file.status.identity, path: file.path }, held, known, must_search)
}

// The same for a file that has a name, which takes a survey of all files.
pub fn Survey.writers_of_named(edit self, file: File, known: [Pid]) -> List<Pid> {
  path = Linux.read_link("/proc/self/fd/{file.number}") else []
  @find(Sought { identity: Linux.status(file.number).identity, path }, file, known, false)
}

fn Survey.find(edit self, file: Sought, held: File, known: [Pid], must_search: Bool) -> List<Pid> {
  // After Ctrl-C every read would fail, and that mustn't look like processes that are hidden.
  tasks.uncanceled(forever, () => {
    remaining = known.filter(pid => @is_still_writing(pid, file, held))
    if not remaining.is_empty() and not must_search { return remaining }

    everyone = @everyone else processes.all()
    @everyone = everyone
    remaining + everyone.filter(pid => not remaining.has(pid) and @can_write(pid, file) == true)
  })
}

// A known writer is only let off on the kernel's word, or after a thorough look. So one that we can
// no longer look at counts until the kernel says that there's none.
fn Survey.is_still_writing(edit self, pid: Pid, file: Sought, held: File) -> Bool {
  if @can_write(pid, file) == true { return true }
  if Linux.has_writer(held.number) == false { return false }
  if @reaches.get(pid)?.is_thorough != true {
    @reaches[pid] = reach_of(pid, @among, is_thorough: true)
  }

  @can_write(pid, file) else true
}

fn Survey.can_write(edit self, pid: Pid, file: Sought) -> Bool? {
  if not @reaches.has(pid) { @reaches[pid] = reach_of(pid, @among, is_thorough: false) }
  @reaches[pid].has(file)
}

// Asks again at this moment, about a file in which a survey has found no writer.
pub fn has_writer_now(file: DeletedFile, held: File) -> Bool {
  // The answer is only no if the kernel says so, or if it won't say and a new survey finds nobody.
  claim if succeeds and not result {
    Linux.has_writer(held.number) returned false
      or (Linux.has_writer(held.number) returned none
        and last Survey.writers_of returned found
        and found.is_empty())
  }

  if Linux.has_writer(held.number) is some(answer) { return answer }
  var survey = Survey.new()
  not survey.writers_of(file, held, []).is_empty()
}
