test "the voters left over go to the columns that lost the most" {
  expect apportion([3, 2], 99) == [59, 40]
  expect apportion([2, 3], 99) == [40, 59]
  expect apportion([5, 1, 4, 1], 200) == [91, 18, 73, 18]
}

test "the leftmost column comes first among equals" {
  expect apportion([1, 1, 1], 200) == [67, 67, 66]
  expect apportion([1, 1], 99) == [50, 49]
  expect apportion([2, 1, 1, 2], 9) == [3, 2, 1, 3]
}

type ColumnSize = Int where 1 <= it <= 50

test "an exact multiple needs no rounding" (
  first: ColumnSize,
  rest: List<ColumnSize>,
  times: ColumnSize,
) {
  sizes = ([first] + rest).map(size => Size(size))
  expect apportion(sizes, times * sizes.sum()) == sizes.map(size => Size(times * size))
}

test "columns keep their votes and their order" {
  voters: List<Answers> = [[0, 1], [0, 1], [0, none], [1, 0]]
  expect in_proportion(voters, 4) == voters
  expect in_proportion(voters, 6) == [[0, 1], [0, 1], [0, 1], [0, none], [0, none], [1, 0]]
}
