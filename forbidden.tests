import ./builders { device, forbid }

test "a walk finds each next forbidden address of its own bank, however the ranges overlap" {
  ranges = [forbid(30, 31), forbid(12, 13), forbid(0, 99, :input), forbid(10, 20)]
  var walk = ForbiddenWalk(device([], ranges), :holding)
  for (start, next) in [(0, 10), (10, 10), (10, 10), (14, 14), (20, 20), (21, 30), (32, 65_536)] {
    expect walk.next_from(start) == next
  }
}

test "the last address can be forbidden" {
  var walk = ForbiddenWalk(device([], [forbid(65_535, 65_535)]), :holding)
  expect walk.next_from(each(0, 65_535)) == 65_535
}
