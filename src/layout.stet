// Makes the folders below the rescue folder, so that the copies lie as their originals did. A
// folder is known by its route, which is the path that it wants below the top, such as db/logs. The
// top's own route is empty.

must only panic explicitly

import io
import system
import ./names { Reserved }
import ./room

// Where a copy goes, and the names that it has to leave for the folders there.
pub data Place { folder: Path, reserved: Reserved }

type Folder {
  numbered: List<u8>? = none,          // the name that it has instead, if its own was taken
  inner: Reserved = Frozen.of(Set()),  // the names that the folders in it want, or have been given
  is_durable: Bool = false,
}

pub type Layout {
  top: Path,
  folders: Map<List<u8>, Folder> = Map(),
  untried: Set<List<u8>> = Set(),
}

pub fn Layout.new(take top: Path) -> Layout { Layout { top } }

// Every route has to be added before any folder is made. This doesn't touch the disk.
pub fn Layout.add(edit self, route: [u8]) {
  if route.is_empty() { return }
  @untried.add(route)
  var parent = List<u8>()
  for name in route.split('/') {
    @reserve_name(parent, name)
    parent = join(parent, name)
  }
}

fn Layout.at(edit self, route: [u8]) -> edit Folder {
  @folders.get_or_insert_by(route, () => Folder {})
}

fn Layout.reserve_name(edit self, parent: [u8], name: [u8]) {
  _ = @at(parent).inner.edit_value(inner => inner.add(name))
}

fn join(route: [u8], name: [u8]) -> List<u8> {
  if route.is_empty() { copy name } else { concat([route, "/", name]) }
}

// This comes before any copy is made, so that none takes a number that a folder will need. After a
// failure, that folder is tried again when one of its files asks for its place.
pub fn Layout.make_added(edit self) {
  for route in replace(edit @untried, Set()) {
    _ = @place(route) catch _ { continue }
  }
}

pub fn Layout.top_place(edit self) -> Place { Place { folder: copy @top, reserved: @at([]).inner } }

// Checks each folder on the route, and makes those that are missing.
pub fn Layout.place(edit self, route: [u8]) -> Place {
  if route.is_empty() { return @top_place() }
  device = room.device_of(@top) else fail io.error(@top, :missing)
  var wanted = List<u8>(), reached = List<u8>()
  for name in route.split('/') {
    reached = @enter(wanted, reached, name, device)
    wanted = join(wanted, name)
  }

  Place { folder: @path(reached), reserved: @at(route).inner }
}

// Goes one level down from `parent`, which is really at `above`, and returns where that leads.
fn Layout.enter(edit self, parent: [u8], above: [u8], name: [u8], device: Int) -> List<u8> {
  route = join(parent, name)
  var reached = join(above, @at(route).numbered else name)
  found = io.stat_no_follow(@path(reached))
  is_usable = found is some(stat) and stat.kind is :folder and stat.device == device
  if not is_usable {
    @at(route).is_durable = false
    if found is not none {
      numbered = @free_name(parent, above, name)
      @reserve_name(parent, numbered)
      reached = join(above, numbered)
      @at(route).numbered = numbered
    }
  }

  // After a failure the folder may be there, with a name that a power cut would lose.
  if not @at(route).is_durable {
    io.make_folders(@path(reached))
    @at(route).is_durable = true
  }

  reached
}

fn Layout.free_name(edit self, parent: [u8], above: [u8], name: [u8]) -> List<u8> {
  var number = 2
  loop {
    numbered = names.numbered_folder(name, number)
    if not @at(parent).inner.has(numbered)
        and io.stat_no_follow(@path(join(above, numbered))) is none {
      return numbered
    }

    number += 1
  }
}

// Even a link that's planted after our look can't lead such a path out of the top.
fn Layout.path(self, below: [u8]) -> Path {
  @top.inside(system.decode_file_name(below)) else fail io.error(@top, :invalid)
}
