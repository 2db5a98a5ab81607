// The descriptors that the tool was started with. If the program that writes the file has started
// us, we may be one of its writers, and would wait for ourselves.

must only panic explicitly

import ./linux { Linux }
import ./processes { Opening }
import ./session { Session }

// `count` includes those that the runtime has opened.
pub type Inherited { pub readonly count: Size, writable: List<Opening> }

// This has to come before the tool opens any file of its own.
pub fn Inherited.find() -> Inherited {
  own = processes.own()
  Inherited {
    count: own.descriptor_numbers().size,
    writable: own.glance().deleted.filter(opening => opening.can_write),
  }
}

// Gives up those that can write a deleted file, even one that we don't hold, since another rescue
// may be waiting for that. Our output is left where it is, unless it would change an original.
pub fn Inherited.give_up(self, session: Session) {
  claim before Linux.disable(number) {
    any opening in @writable { opening.number == number }
  }

  for opening in @writable {
    if opening.number is not 1 | 2 or session.is_holding(opening.status.identity) {
      Linux.disable(opening.number)
    }
  }
}
