// Helpers for tests that make copies without a session.

import ./machine { hold_first_file }
import ./names { Names }
import ./numbering { Numbering, Place }
import ./rescue { Rescue }

pub fn out() -> Place { Place { folder: "out" } }

// The names there for a file that was at `path`.
pub fn in_out(path: [u8]) -> Numbering { Numbering { place: out(), names: Names.of(path) } }

pub fn rescue_of_first_file() -> Rescue {
  (file, held) = hold_first_file()
  Rescue.new(file, held)
}
