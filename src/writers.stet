// Finds out who can still change a file. There are two witnesses, and each sees what the other
// misses. A survey of /proc names the processes that we may look at, and the kernel may say if
// there's any writer at all. A survey is slow, so all the files share one for a whole round.
//
// There are two questions to ask of a file's Watch. They differ when the kernel won't say:
// - `had_writer_lately` then goes by the round's survey. It's cheap, but misses a writer that has
//   come since. Use it where that does no harm. For a last word on a file that has a name, call
//   `look_afresh_at_named` first, since the next file can share that survey.
// - `has_writer_now` then makes a survey of its own. Use it to decide that an original is final.

must only panic explicitly

import tasks
import ./deleted { DeletedFile }
import ./lending { Lender }
import ./linux { File, Identity, Linux }
import ./processes { Files, Mapping, Pid, Writable }

// A file that we have open at `descriptor`, and how /proc shows it.
pub type Sought {
  pub readonly among: Files,
  pub readonly identity: Identity,
  pub readonly path: List<u8>,
  pub readonly descriptor: Int,
}

pub fn Sought.original(file: DeletedFile, held: File) -> Sought {
  identity = file.status.identity
  Sought { among: :deleted, identity, path: file.path, descriptor: held.number }
}

pub fn Sought.named(file: File) -> Sought {
  path = Linux.read_link("/proc/self/fd/{file.number}") else []
  identity = Linux.status(file.number).identity
  Sought { among: :all, identity, path, descriptor: file.number }
}

// Remembers one file's writers, since those that were seen still count if they become hidden.
pub type Watch { pub readonly known: List<Pid>, has_searched: Bool = false }

pub fn Watch.new(take known: List<Pid> = []) -> Watch { Watch { known } }

// Returns the known writers, by the round's survey. The first time, that's all that can be seen.
pub fn Watch.update(edit self, file: Sought) -> List<Pid> {
  claim if succeeds {
    last Survey.writers_of(_, sought) returned found and sought == file and result == found
  }

  @known = ask_survey(file, @known, must_search: not @has_searched)
  @has_searched = true
  @known
}

pub fn Watch.had_writer_lately(edit self, file: Sought) -> Bool {
  @known = ask_survey(file, @known, must_search: false)
  not @known.is_empty() or Linux.has_writer(file.descriptor) == true
}

// A known writer counts until `update` has let it off.
pub fn Watch.has_writer_now(self, file: Sought) -> Bool {
  // The answer is only no if the kernel says so, or if it won't say and a new survey finds nobody.
  claim if succeeds and not result {
    Linux.has_writer(file.descriptor) returned false
      or (Linux.has_writer(file.descriptor) returned none
        and last Survey.writers_of returned found
        and found.is_empty())
  }

  if not @known.is_empty() { return true }
  if Linux.has_writer(file.descriptor) is some(answer) { return answer }
  var survey = Survey {}
  not survey.writers_of(file, [], must_search: false).is_empty()
}

// The round's surveys. The one of all files is far slower, and only made for files that have names.
pub type Surveys { of_deleted: Survey = Survey {}, of_all: Survey = Survey {} }

pub fn Surveys.new() -> Surveys { Surveys {} }

pub fn look_afresh() { Lender<Surveys>.borrow(surveys => surveys = Surveys.new()) }

// Makes the next `had_writer_lately` about a named file up to date, with a new survey if need be.
pub fn look_afresh_at_named(file: File) {
  if Linux.has_writer(file.number) is none {
    Lender<Surveys>.borrow(surveys => surveys.of_all = Survey {})
  }
}

fn ask_survey(file: Sought, known: [Pid], must_search: Bool) -> List<Pid> {
  Lender<Surveys>.borrow(surveys => {
    edit survey = if file.among is :deleted { surveys.of_deleted } else { surveys.of_all }
    survey.writers_of(file, known, must_search)
  })
}

// The files that one process can write, as far as we were allowed to see.
// Unless it `is_thorough`, a descriptor that was on the move may have been missed.
data Reach { open: Writable = Writable {}, mapped: List<Mapping> = [], is_thorough: Bool }

// Returns none if we can't tell.
fn Reach.has(self, file: Sought) -> Bool? {
  mappings = @mapped.filter(mapping => is_of(mapping, file))
  if @open.files.has(file.identity) or mappings.any(each => each.can_write == true) { return true }
  if @open.is_whole and mappings.all(each => each.can_write == false) { false } else { none }
}

// On Btrfs and overlays a mapping shows another device than stat does, so its name may stand in.
fn is_of(mapping: Mapping, file: Sought) -> Bool {
  mapping.identity.inode == file.identity.inode
    and (mapping.identity.device == file.identity.device or mapping.path == file.path)
}

fn reach_of(pid: Pid, among: Files, is_thorough: Bool) -> Reach {
  {
    process = processes.find(pid) else return Reach { is_thorough }
    open = match among {
      :deleted => process.writable_deleted_files(is_thorough)
      :all => process.writable_files(is_thorough)
    }

    Reach { open, mapped: process.shared_mappings(among), is_thorough }
  } catch e {
    Reach { open: Writable { is_whole: e.reason is :missing }, is_thorough }
  }
}

// One look at the machine. Each process is read at most twice, however many files are asked about.
type Survey { reaches: Map<Pid, Reach> = Map(), everyone: List<Pid>? = none }

// Returns some of the file's writers, if any can be found. `known` is the last answer, and the
// whole machine is only searched once those have all closed the file, unless it `must_search`.
fn Survey.writers_of(edit self, file: Sought, known: [Pid], must_search: Bool) -> List<Pid> {
  // After Ctrl-C every read would fail, and that mustn't look like processes that are hidden.
  tasks.uncanceled(forever, () => {
    remaining = known.filter(pid => @is_still_writing(pid, file))
    if not remaining.is_empty() and not must_search { return remaining }

    everyone = @everyone else processes.all()
    @everyone = everyone
    remaining + everyone.filter(pid => not remaining.has(pid) and @can_write(pid, file) == true)
  })
}

// A known writer is only let off on the kernel's word, or after a thorough look. So one that we can
// no longer look at counts until the kernel says that there's none.
fn Survey.is_still_writing(edit self, pid: Pid, file: Sought) -> Bool {
  if @can_write(pid, file) == true { return true }
  if Linux.has_writer(file.descriptor) == false { return false }
  if @reaches.get(pid)?.is_thorough != true {
    @reaches[pid] = reach_of(pid, file.among, is_thorough: true)
  }

  @can_write(pid, file) else true
}

fn Survey.can_write(edit self, pid: Pid, file: Sought) -> Bool? {
  if not @reaches.has(pid) {
    @reaches[pid] = reach_of(pid, file.among, is_thorough: false)
  }

  @reaches[pid].has(file)
}
