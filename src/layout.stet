// Makes the folders below the rescue folder, so that the copies lie as their originals did. A
// folder is known by its route, which is the path that it wants below the top, such as db/logs. The
// top's own route is empty.

must only panic explicitly

import io
import system
import ./drafts { NoRoom }
import ./lending { Lender }
import ./linux { Offset }
import ./names { Names }
import ./numbering { Place, Reserved }
import ./room

// Linux's limit on a path, in bytes.
const max_path_bytes = 4095

type Folder {
  numbered: List<u8>? = none,  // the name that it has instead, if its own was taken
  inner: Frozen<Reserved> = Frozen.of(Reserved {}),
  longest_name: Size = 0,  // of those that its files may need
  is_durable: Bool = false,
  is_given_up: Bool = false,  // If so, its files go in the top. Its folders may still work.
}

pub type Layout {
  top: Path,
  folders: Map<List<u8>, Folder> = Map(),
  untried: Set<List<u8>> = Set(),
}

pub fn Layout.new(take top: Path) -> Layout { Layout { top } }

// Every file has to be added before any folder is made. This doesn't touch the disk.
pub fn Layout.add(edit self, route: [u8], file: Names) {
  _ = @at(route).inner.edit_value(inner => inner.files.add(file.finished(1)))
  if route.is_empty() { return }
  @untried.add(route)
  edit folder = @at(route)
  folder.longest_name = max(folder.longest_name, file.kept(1).size)
  var parent = List<u8>()
  for name in route.split('/') {
    @reserve_name(parent, name)
    parent = join(parent, name)
  }
}

fn Layout.at(edit self, route: [u8]) -> edit Folder {
  @folders.get_or_insert_by(route, () => Folder {})
}

fn Layout.reserve_name(edit self, parent: [u8], name: [u8]) {
  _ = @at(parent).inner.edit_value(inner => inner.folders.add(name))
}

fn join(route: [u8], name: [u8]) -> List<u8> {
  if route.is_empty() { copy name } else { concat([route, "/", name]) }
}

// This comes before any copy is made, so that none takes a number that a folder will need, or the
// name of a file that's sent to the top. After any other failure, that folder is tried again when
// one of its files asks for its place.
pub fn make_added(reserve: Offset?) {
  for route in Lender<Layout>.borrow(layout => replace(edit layout.untried, Set())) {
    _ = with_second_try(route, () => place_of(route, reserve)) catch _ { continue }
  }
}

pub fn place_of(route: [u8], reserve: Offset?) -> Place {
  Lender<Layout>.borrow(layout => layout.place(route, reserve))
}

// Runs `work`, which asks for a route's place and may use it. A first refusal may only mean that a
// link has just been planted, which `place` will go round, so `work` gets a second try. If that's
// refused too, the folder is given up, and `work` runs once more to get the top instead.
pub fn with_second_try<R, E>(route: [u8], work: fn() -> R fails io.Error | E) -> R {
  var was_refused = false
  loop {
    return work() catch io.Error(e) {
      Lender<Layout>.borrow(layout => {
        if layout.is_in_top(route) or not is_refusal(e) { fail e }
        if was_refused { layout.give_up(route) }
      })

      was_refused = true
      continue
    }
  }
}

pub fn Layout.top_place(edit self) -> Place { Place { folder: copy @top, reserved: @at([]).inner } }

spec fn is_within(top: Path, folder: Path) -> Bool {
  identical(folder, top)
    or any inside(above, _) returned below { identical(above, top) and identical(below, folder) }
}

// Checks each folder on the route, and makes those that are missing.
pub fn Layout.place(edit self, route: [u8], reserve: Offset?) -> Place {
  // Whatever the route is called, no folder is made or chosen but the top and those inside it.
  claim before io.make_folders(made) { is_within((old self).top, made) }
  claim if succeeds { is_within(@top, result.folder) }
  claim identical(@top, old @top)

  if @is_in_top(route) { return @top_place() }
  @check_length(route, route)
  device = room.ensure_folder(@top) else fail io.error(@top, :missing)
  var wanted = List<u8>(), reached = List<u8>()
  for name in route.split('/') {
    reached = @enter(wanted, reached, name, device, reserve)
    wanted = join(wanted, name)
  }

  @check_length(route, reached)  // A number may have made it longer.
  Place { folder: inside(@top, reached), reserved: @at(route).inner }
}

pub fn Layout.is_in_top(edit self, route: [u8]) -> Bool {
  route.is_empty() or @at(route).is_given_up
}

// Otherwise a file with a long name would lose it, or be parted from those with shorter ones.
fn Layout.check_length(edit self, route: [u8], reached: [u8]) {
  folder = inside(@top, reached)
  longest: Path = "{folder}/{"x".repeat(@at(route).longest_name)}"
  if system.raw_name_bytes(longest.encoded()).size > max_path_bytes {
    fail io.error(folder, :invalid)
  }
}

// Whether it's down to a name, a path's length or rights, and not to a full or failing disk.
pub fn is_refusal(error: io.Error) -> Bool { error.reason is :denied | :invalid | :read_only }

pub fn Layout.try_top(self) { drafts.try_folder(@top) }

fn Layout.give_up(edit self, route: [u8]) {
  // Trouble with the top itself is waited out, and mustn't flatten the tree.
  @try_top()
  @at(route).is_given_up = true
  arriving = @at(route).inner
  @at([]).inner.edit_value(inner => inner.files.add_all(arriving.files))
}

// Goes one level down from `parent`, which is really at `above`, and returns where that leads.
fn Layout.enter(
  edit self,
  parent: [u8],
  above: [u8],
  name: [u8],
  device: Int,
  reserve: Offset?,
) -> List<u8> {
  route = join(parent, name)
  var reached = join(above, @at(route).numbered else name)
  found = io.stat_no_follow(inside(@top, reached))
  is_usable = found is some(stat) and stat.kind is :folder and stat.device == device
  if not is_usable {
    @at(route).is_durable = false
    if found is not none {
      numbered = @free_name(parent, above, name)
      @reserve_name(parent, numbered)
      reached = join(above, numbered)
      @at(route).numbered = numbered
    }

    if not room.fits_folder(@top, reserve) { fail NoRoom {} }
  }

  // After a failure the folder may be there, with a name that a power cut would lose.
  if not @at(route).is_durable {
    io.make_folders(inside(@top, reached))
    @at(route).is_durable = true
  }

  reached
}

fn Layout.free_name(edit self, parent: [u8], above: [u8], name: [u8]) -> List<u8> {
  var number = 2
  loop {
    numbered = names.numbered_folder(name, number)
    if not @at(parent).inner.folders.has(numbered)
        and io.stat_no_follow(inside(@top, join(above, numbered))) is none {
      return numbered
    }

    number += 1
  }
}

// Even a link that's planted after our look can't lead such a path out of the top.
fn inside(top: Path, below: [u8]) -> Path {
  claim if succeeds {
    top.inside(system.decode_file_name(below)) is some(path) and identical(path, result)
  }

  top.inside(system.decode_file_name(below)) else fail io.error(top, :invalid)
}
