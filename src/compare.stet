// The final comparison. It only reads, and shares nothing with the copying but the walk.

must only panic explicitly

import ./linux { File, Linux, Offset, holds }
import ./pieces
import ./turns

// False if the files differ, or if either was seen to change during the comparison.
pub fn are_identical(first: File, second: File) -> Bool {
  // Whatever the two files hold, the answer is only yes if that's the same, byte for byte.
  claim every one: List<u8>, other: List<u8> {
    if succeeds and result and holds(first.number, one) and holds(second.number, other) {
      one == other
    }
  }

  // It skips nothing, so a block that can't be read never passes.
  claim if succeeds { Linux.read never failed }

  first_before = Linux.status(first.number)
  second_before = Linux.status(second.number)
  if first_before.size != second_before.size { return false }

  var at: Offset = 0
  while pieces.next(first, second, at, first_before.size) is some(piece) {
    invariant every one: List<u8>, other: List<u8> {
      if holds(first.number, one) and holds(second.number, other) {
        every place in 0..at { one[place] == other[place] }
      }
    }

    bytes = Linux.read(first.number, piece.at, piece.size)
    if bytes != Linux.read(second.number, piece.at, piece.size) { return false }
    at = piece.at + piece.size
    if at < first_before.size { turns.give_way() }
  }

  Linux.status(first.number).is_unchanged_from(first_before)
    and Linux.status(second.number).is_unchanged_from(second_before)
}
