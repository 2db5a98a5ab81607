fn status_of(size: Offset) -> Status {
  Status {
    identity: linux.Identity { device: 1, inode: 1 },
    is_regular: true,
    links: 0,
    size,
    stored: 0,
  }
}

test "a sweep hurries after a change, until it has been all the way round" {
  var sweep = Sweep.new()
  expect sweep.plan(status_of(100)) == quiet_pieces
  sweep.move_to(50, 100)

  for reached in [101, 60, 101] {
    expect sweep.plan(status_of(101)) == busy_pieces
    sweep.move_to(reached, 101)
  }

  expect sweep.plan(status_of(101)) == quiet_pieces and sweep.at == 0
}
