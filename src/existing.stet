// Finds a file in the rescue folder that has an original's bytes already.

must only panic explicitly

import io
import system
import tasks
import ./compare
import ./drafts { Draft }
import ./lending { Lender }
import ./linux { File, Identity, Linux }
import ./numbering { Earlier, Numbering }
import ./turns
import ./writers { Sought, Watch }

// What a run has learned of the files that are in the folder already. Its keys are their paths.
pub type Existing {
  ruled_out: Set<Text> = Set(),  // These are just taken names, whatever their bytes.
  seen: Map<Text, Glimpse> = Map(),
  watches: Map<Text, Watch> = Map(),
}

// Enough of a file to tell it from most others. Thousands of rotated logs may have one name, and
// each would otherwise open every file that an earlier rescue left.
data Glimpse { size: Int, start: List<u8>? = none }

const glimpse_bytes = 256

fn Glimpse.of(file: File) -> Glimpse {
  Glimpse { size: Linux.status(file.number).size, start: Linux.read(file.number, 0, glimpse_bytes) }
}

fn Glimpse.differs_from(self, whole: Glimpse) -> Bool {
  @size != whole.size or (@start is not none and @start != whole.start)
}

pub fn Existing.new() -> Existing { Existing {} }

fn Existing.watch_at(edit self, path: Path) -> edit Watch {
  @watches.get_or_insert_by(path.display(), () => Watch.new())
}

pub fn rule_out(path: Path) {
  _ = Lender<Existing>.borrow(existing => existing.ruled_out.add(path.display()))
}

fn is_ruled_out(path: Path) -> Bool {
  Lender<Existing>.borrow(existing => existing.ruled_out.has(path.display()))
}

fn note(path: Path, glimpse: Glimpse) {
  Lender<Existing>.borrow(existing => existing.seen[path.display()] = glimpse)
}

fn was_seen_to_differ(path: Path, mine: Glimpse) -> Bool {
  Lender<Existing>.borrow(existing => {
    existing.seen.get(path.display()) is some(theirs) and theirs.differs_from(mine)
  })
}

// What was seen is only relied on for one round of turns, since the files may change.
pub fn look_afresh() { Lender<Existing>.borrow(existing => existing.seen.clear()) }

// Returns the first match among the names that a new copy would pass over. Whatever can't be looked
// at is no match, and the worst that comes of that is a copy that wasn't needed.
pub fn find(original: File, numbering: Numbering, draft: Draft?) -> Path? {
  // Looking never changes anything, and never makes the rescue fail.
  claim never fails
  claim never uses files except [files.read, io.sync_parent, Linux]
  claim never uses Linux.punch_hole
  claim before Linux.open(_, _, access) { access is :look }

  claim if result is some(path) {
    last is_match(compared, tried) returned true
      and compared.number == original.number
      and identical(tried, path)
  }

  var earlier = earlier_names(numbering, draft) catch _ { return none }
  if earlier.is_empty() { return none }
  mine = Glimpse.of(original) catch _ { return none }
  while earlier.next() is some(path) {
    if tasks.is_canceled() { break }
    if was_seen_to_differ(path, mine) { continue }
    if is_match(original, path) catch _ { false } { return path }
  }

  none
}

// A draft that's in place has chosen its name already.
fn earlier_names(numbering: Numbering, draft: Draft?) -> Earlier {
  if draft is some(own) and own.is_in_place() { return own.numbering.earlier(own.attempt) }
  numbering.earlier(none)
}

spec fn knows_of_no_writer(descriptor: Int) -> Bool {
  last Linux.has_writer(asked) returned answer
    and asked == descriptor
    and answer != true
    and last writers.Survey.writers_of(_, sought) returned found
    and sought.among is :all
    and sought.descriptor == descriptor
    and found.is_empty()
}

// Whether the file at `path` can stand in for a copy. We let go of the original on the strength of
// this, so the file is made as durable as a copy would be.
fn is_match(original: File, path: Path) -> Bool {
  // It's only a match if the file that was opened at this path compared equal, and was synced.
  claim if succeeds and result {
    last Linux.open(name, _, _) returned opened
      and name == system.raw_name_bytes(path.display())
      and last compare.are_identical(first, second) returned true
      and first.number == original.number
      and second.number == opened
      and any File.sync(synced) returned _ { synced.number == opened }
      and io.sync_parent(path) returned _
  }

  // That file's writers are looked for before the comparison, and again at the end.
  claim before compare.are_identical(_, compared) { knows_of_no_writer(compared.number) }
  claim if succeeds and result {
    last Linux.open returned opened
      and after io.sync_parent(_) returned _ { knows_of_no_writer(opened) }
  }

  claim if succeeds and result {
    last is_ruled_out(asked) returned false and identical(asked, path)
  }

  if is_ruled_out(path) { return false }
  stat = io.stat_no_follow(path) else return false
  note(path, Glimpse { size: stat.size })
  status = Linux.status(original.number)
  if stat.kind is not :file or stat.size != status.size { return false }

  identity = Identity { device: stat.device, inode: stat.inode }
  found = File.open(system.raw_name_bytes(path.display()), identity, :look)
  note(path, Glimpse.of(found))
  if may_be_draft(path, found) or had_writer_lately(path, found) { return false }
  if not compare.are_identical(original, found) { return false }

  {
    turns.step_aside(status.size, () => found.sync())
    io.sync_parent(path)
  } catch _ {
    // A second sync would succeed, even if the bytes never reach the disk.
    rule_out(path)
    return false
  }

  // All that takes a while, so someone may have opened, moved or changed either file meanwhile, or
  // a namesake may have matched it.
  writers.look_afresh_at_named(found)
  not had_writer_lately(path, found)
    and not is_ruled_out(path)
    and io.stat_no_follow(path) == stat
    and Linux.status(original.number).is_unchanged_from(status)
}

fn had_writer_lately(path: Path, found: File) -> Bool {
  Lender<Existing>.borrow(
    existing => existing.watch_at(path).had_writer_lately(Sought.named(found))
  )
}

// The finished name of a.partial is also that of a's draft, which this run or another has open.
fn may_be_draft(path: Path, found: File) -> Bool {
  path.display().ends_with(".partial") and Linux.has_writer(found.number) != false
}
