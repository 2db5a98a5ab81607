// State that all the files' tasks use. A shared type's methods can't wait for the disk, so the task
// whose turn it is borrows the whole value instead.

must only panic explicitly

pub port type Lender<T: Owned> { value: T? }

pub fn new<T: Owned>(take value: T) -> Lender<T> { Lender { value } }

internal fn Lender.lend(edit self) -> T? { @value.take() }
internal fn Lender.give_back(edit self, take value: T) { @value = value }

pub fn borrow<T: Owned, R, E>(lender: port Lender<T>, work: fn(edit T) -> R fails E) -> R {
  var value = lender.lend() else panic("only one task has a turn at a time")
  result = work(edit value) catch e {
    lender.give_back(value)
    fail e
  }

  lender.give_back(value)
  result
}
