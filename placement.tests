test pair_room {
  []        => 0
  [9]       => 0
  [9, 2]    => 2
  [9, 2, 3] => 5
  [4, 2, 3] => 4
  [1, 1, 1] => 1
  [0, 0, 7] => 0
}

test underused {
  []        => none
  [6, 2, 3] => none
  [2, 7, 3] => 1
  [0, 0, 1] => none
}

test "a pair goes to the two emptiest drives" {
  var free: List<Size> = [1, 5, 0, 3]
  expect take_pair(edit free) == (1, 3) and free == [1, 4, 0, 2]
}

test "one drive can't take a pair, however empty it is" {
  var free: List<Size> = [0, 50]
  expect take_pair(edit free) is none and take_single(edit free) == 1
}
