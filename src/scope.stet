// Decides which deleted files a path stands for, though some or all of it may have been removed.

must only panic explicitly

import ./linux { Linux }

// A full path, spelled as the kernel spells a deleted file's.
pub data Scope { path: List<u8> }

pub type Unresolved = no_current_folder | link_loop

// As many as Linux follows in one path.
const max_links = 40

pub fn Scope.resolve(given: [u8]) -> Scope {
  var reached = List<u8>(), ahead = names_last_first(given), links = 0
  if not given.starts_with("/") {
    current = Linux.current_folder() else fail Unresolved.no_current_folder
    if current != "/".bytes { reached = current }
  }

  while ahead.pop() is some(name) {
    if name == "..".bytes {
      reached.truncate(reached.find_last('/') else 0)
      continue
    }

    next = concat([reached, "/", name])
    target = link_target(next) else {
      reached = next
      continue
    }

    if links >= max_links { fail Unresolved.link_loop }
    links += 1
    if target.starts_with("/") { reached.clear() }
    ahead.append(names_last_first(target))
  }

  Scope { path: if reached.is_empty() { copy "/".bytes } else { reached } }
}

fn names_last_first(path: [u8]) -> List<List<u8>> {
  var names = List<List<u8>>()
  for name in path.split('/') {
    if not name.is_empty() and name != ".".bytes { names.push(name) }
  }

  names.reversed()
}

// A name that we may not look at is taken as written, since our own processes can still have files
// open below it.
fn link_target(path: [u8]) -> List<u8>? {
  if path.has(0) { panic("no argument, link or folder's name has a zero byte") }
  Linux.read_link(path) catch e {
    if e.is_gone() or e == linux.not_link or e == linux.not_folder or e == linux.denied {
      return none
    }

    fail e
  }
}

// `was` is a file's old path, which is empty if it's unknown.
pub fn Scope.has(self, was: [u8]) -> Bool {
  claim result == (@path == "/".bytes or was == @path or was.starts_with(@path + "/".bytes))

  // A name that only begins like the last of ours is never taken in, as site2 would be by site.
  claim if result and @path.size > 1 and was.size > @path.size { was[@path.size] == '/' }

  if @path == "/".bytes { return true }
  was.strip_prefix(@path) is some(rest) and (rest.is_empty() or rest[0] == '/')
}

// The folders between the scope and a file in it, such as db/logs. It's empty if there are none.
pub fn Scope.route_to(self, was: [u8]) -> List<u8> {
  below = was.strip_prefix(@path) else return []
  (folders, some(_)) = below.cut_last('/') else return []
  copy folders.trim_chars("/")
}
