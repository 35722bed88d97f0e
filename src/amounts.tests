test "a member is needless if the rest meet as much of every need" {
  expect needed_members([4, 4], [[3, 3], [4, 0], [0, 4]]) == [1, 2]
  expect needed_members([4, 9], [[4, 1], [4, 1], [4, 0]]) == [0, 1]
  expect needed_members([0], [[1], [1]]) == [0]
}
