// The rescue of one file, a turn at a time.

must only panic explicitly

import io
import unix
import ./compare
import ./cuts
import ./deleted { DeletedFile }
import ./drafts { Draft, Kept }
import ./existing
import ./linux { File, Linux, Offset }
import ./mirror { Cut, Mirror }
import ./names { Names }
import ./numbering { Numbering, Place }
import ./processes { Pid }
import ./skips { Skips }
import ./sweep { Sweep }
import ./writers { Sought, Watch }

// Dropping a Rescue lets go of the original. The draft comes later than the hold, and is made again
// on any turn that finds it missing, so that a full disk at the start loses nothing.
pub type Rescue {
  pub readonly file: DeletedFile,
  pub readonly original: File,
  draft: Draft? = none,
  cut: Cut? = none,  // one that was found, and that the draft has yet to be kept and replaced for
  watch: Watch,
  sweep: Sweep,
  pub readonly skipped: Skips,
}
  claim if @draft is some(draft) and draft.is_kept { @cut is not none }

pub type Progress =
  | leased                 // It's held, but can't be read until someone gives up their lease.
  | written_by(List<Pid>)  // The list is empty if the writer is one that we can't see.
  | damaged                // There's no writer, but some blocks can't be read.
  | still_changing
  | complete(Path)
  | already_there(Path)  // This is complete too, but the file isn't one that we made.

pub fn Progress.finished_path(self) -> Path? {
  if self is :complete(path) | :already_there(path) { path } else { none }
}

pub fn Rescue.new(take file: DeletedFile, take original: File) -> Rescue {
  watch = Watch.new(file.writing_holders())
  Rescue { file, original, watch, sweep: Sweep.new(), skipped: Skips.new() }
}

// Sends any draft to `place`, and returns the names for a new one there.
fn Rescue.go_to(edit self, place: Place) -> Numbering {
  if edit @draft is some(draft) { draft.assign(place) }
  Numbering { place, names: Names.of(@file.path) }
}

// Where root can read the original while we hold it. The runtime hides /proc/self from other users.
pub fn Rescue.held_path(self) -> Text { "/proc/{unix.Process.pid()}/fd/{@original.number}" }

// Returns none if there's no draft at its path any more. If we can't look, it may well be there.
pub fn Rescue.surviving_draft(self) -> read Draft? {
  draft = try @draft
  is_there = draft.is_in_place() catch e { e.reason is not :not_folder }
  if is_there { draft } else { none }
}

pub fn Rescue.can_see_draft(self) -> Bool {
  draft = @draft else return false
  draft.is_in_place() catch _ { false }
}

fn Rescue.sought(self) -> Sought { Sought.original(@file, @original) }

spec fn Rescue.is_original(self, file: Sought) -> Bool {
  file.among is :deleted
    and file.identity == @file.status.identity
    and file.path == @file.path
    and file.descriptor == @original.number
}

// If we can't look, there may well be one. Only a turn changes which writers are known.
pub fn Rescue.had_writer_lately(self) -> Bool {
  var watch = copy @watch
  watch.had_writer_lately(@sought()) catch _ { true }
}

pub fn Rescue.kept(self) -> List<Kept> { @draft?.kept else [] }

// For a turn that can't be taken, since the original may have grown again by the next.
pub fn Rescue.look_for_cut(edit self) {
  if @cut is none and @draft is some(draft) {
    _ = mirror.size_to_follow(@original, draft) catch Cut(cut) { @cut = cut }
  }
}

// Does a turn's copying. If that finds a cut, it keeps the copy and starts again.
pub fn Rescue.copy_into(edit self, place: Place, reserve: Offset?) -> Progress {
  // Every write leaves the reserve, even one that's made for keeping a copy.
  claim before Draft.write(_, _, _, least) { least == reserve }

  claim @file == old @file and @original.number == old @original.number
  claim if succeeds {
    any Rescue.follow_or_finish(rescue) returned progress {
      rescue.file == @file and identical(progress, result)
    }
  }

  numbering = @go_to(place)
  loop {
    @settle_cut(reserve)
    return @follow_or_finish(numbering, reserve) catch Cut(cut) {
      @cut = cut
      continue
    }
  }
}

// Follows the file while it has a writer, and tries to finish once it has none. After a failure,
// it's safe to take another turn.
fn Rescue.follow_or_finish(edit self, numbering: Numbering, reserve: Offset?) -> Progress {
  proved require @cut is none

  // A comparison, with the draft or an existing file, only begins once no writer can be found.
  claim before compare.are_identical(_, _) {
    last Watch.update returned found
      and found.is_empty()
      and last Watch.has_writer_now returned false
  }

  // Of deleted files, it's this one's writers that are looked for, and those that were known aren't
  // forgotten.
  claim before writers.Survey.writers_of(_, file, _, _) {
    file.among is :all or (old self).is_original(file)
  }

  claim before Watch.update(_, file) { (old self).is_original(file) }
  claim before Watch.has_writer_now(_, file) { (old self).is_original(file) }
  claim before writers.Survey.writers_of(_, _, known, _) {
    writers.Survey.writers_of called or known == (old self).watch.known
  }

  // A draft only gets its finished name if it's the one that has just matched the original, it has
  // been synced, and there's still no writer.
  claim before Draft.publish(published) {
    last compare.are_identical(first, second) returned true
      and first.number == (old self).original.number
      and second.number == published.file.number
      and any Draft.sync(synced) returned _ { synced.file.number == published.file.number }
      and after Draft.sync(_) returned _ { compare.are_identical returned true }
      and after compare.are_identical(_, _) returned _ { Watch.has_writer_now returned false }
  }

  // The draft isn't changed after that sync, which comes before that comparison.
  claim before Draft.write(_, _, _, _) { not Draft.sync called }
  claim before Draft.clear(_, _, _, _) { not Draft.sync called }
  claim before Draft.resize(_, _) { not Draft.sync called }
  claim before Draft.restart_if_lost(_) { not Draft.sync called }

  // The file that's called complete is the one that was published.
  claim if succeeds and result is :complete(path) {
    last Draft.publish returned published and identical(published, path)
  }

  // A file is only already there if it has just matched the original, and there's still no writer.
  claim if succeeds and result is :already_there(path) {
    last existing.find(original) returned some(found)
      and original.number == @original.number
      and identical(found, path)
      and after existing.find returned some(_) { Watch.has_writer_now returned false }
  }

  claim if succeeds and result.finished_path() is not none { @skipped.is_empty() }

  claim before Draft.write(_, _, _, least) { least == reserve }

  // However the turn ends, the rescue still has the same hold on the same file.
  claim @file == old @file and @original.number == old @original.number

  if not Linux.make_readable(@original.number) { return :leased }
  known = @watch.update(@sought())
  is_written = @watch.has_writer_now(@sought())

  // A block may never come back, so the whole file isn't read again on each turn until it does.
  if is_written or not @skipped.is_empty() {
    @follow(numbering, reserve)
    if is_written { return :written_by(known) }
    if not @skipped.is_empty() { return :damaged }
  }

  @finish(numbering, reserve)
}

fn Rescue.follow(edit self, numbering: Numbering, reserve: Offset?) {
  proved require @cut is none

  edit draft = @ready_draft(numbering)
  Mirror(@original, draft, reserve).follow(edit @skipped, edit @sweep)
}

// Ends the rescue with a file that's already there, or else with a copy. The look comes before a
// draft is made, so that it needs no room. But only making one shows that the disk refuses the
// file's name, and then it all starts again with the plain name.
fn Rescue.finish(edit self, own: Numbering, reserve: Offset?) -> Progress {
  proved require @cut is none and @skipped.is_empty()
  claim if succeeds and result.finished_path() is not none { @skipped.is_empty() }
  claim @file == old @file and @original.number == old @original.number

  var numbering = own
  loop {
    if existing.find(@original, numbering, @draft) is some(path) { return @settle_for(path) }
    if @finish_draft(numbering, reserve) is some(progress) { return progress }
    numbering = own.as_plain()
  }
}

// Makes the last pass and the comparison. Returns none if the draft has had to take another name.
fn Rescue.finish_draft(edit self, numbering: Numbering, reserve: Offset?) -> Progress? {
  proved require @cut is none

  sought = @sought()
  edit draft = @ready_draft(numbering)
  if draft.has_other_name_than(numbering.names) { return none }
  Mirror(@original, draft, reserve).mend_all(edit @skipped)
  if not @skipped.is_empty() { return :damaged }

  draft.sync()
  if not compare.are_identical(@original, draft.file) { return :still_changing }
  if @watch.has_writer_now(sought) { return :still_changing }
  :complete(draft.publish())
}

// Ends the rescue with a file that has just matched the original, in place of a copy.
fn Rescue.settle_for(self, path: Path) -> Progress {
  // A draft that has to be kept from before a cut is never removed instead.
  claim before Draft.remove_name(removed) {
    last Draft.must_keep_before(asked, _) returned false
      and asked.file.number == removed.file.number
  }

  if @watch.has_writer_now(@sought()) { return :still_changing }
  if @draft is some(draft) {
    _ = mirror.size_to_follow(@original, draft)  // It may be all that's left of what was cut off.
    if draft.is_in_place() { draft.remove_name() }
  }

  :already_there(path)
}

pub data StillLeased {}

pub StillLeased is Shown {
  fn text(self) -> LogLine { "another program still has a lease on it" }
}

// Brings the draft up to date one last time, when the rescue is stopped before it can finish.
pub fn Rescue.salvage(edit self, place: Place) {
  @make_last_pass(@go_to(place)) catch e {
    // What was copied before may be all that's left of the file.
    @sync_draft()
    fail e
  }

  @sync_draft()
}

fn Rescue.make_last_pass(edit self, numbering: Numbering) {
  if not Linux.make_readable(@original.number) { fail StillLeased {} }
  loop {
    // There's no next turn, and after a failed sync only a second try can save the bytes.
    @settle_cut(none) catch _ { @settle_cut(none) }
    {
      edit draft = @ready_draft(numbering)
      Mirror(@original, draft, none).mend_all(edit @skipped)
      return
    } catch Cut(cut) {
      @cut = cut
    }
  }
}

fn Rescue.sync_draft(edit self) {
  if edit @draft is some(draft) { draft.sync_with_name() }
}

// Keeps the draft if a cut was found, even if the original has grown again since.
fn Rescue.settle_cut(edit self, reserve: Offset?) {
  claim if succeeds { @cut is none }
  claim before Draft.write(_, _, _, least) { least == reserve }

  cut = @cut else return
  edit draft = @draft else panic("a cut is found by comparing with the draft")
  earlier = cuts.keep_and_replace(edit draft, reserve)
  @cut = none
  cuts.carry_over(earlier, draft, cut.size, reserve)
}

// The draft, which is made first if there's none, or started again if it's lost.
fn Rescue.ready_draft(edit self, numbering: Numbering) -> edit Draft
    fails Cut | io.Error | linux.Error {
  if edit @draft is some(draft) {
    _ = mirror.size_to_follow(@original, draft)  // Starting again would lose what was cut off.
    draft.restart_if_lost()
  } else {
    @draft = Draft.create(numbering)
  }

  @draft else panic("both branches leave a draft")
}
