import ./draft { read_ballot }

fn electorate(text: Str, wanted: [Size?], size: Size) -> List<Answers>? {
  group = read_ballot(text)
  consistent = group.consistent_positions()
  var budget = Budget.new(1_000_000)
  Pool.new(group, consistent, wanted, edit budget).electorate(size, edit budget)
}

test "two majorities always share a voter" {
  expect electorate("question a:\nquestion b:\nstatement: a requires b", [0, 1], each(1..=20))
    is none
}

test "a motion can pass while one that it requires misses a higher threshold" {
  text = "question a:\nquestion b:\nthreshold: at least 2/3\nstatement: a requires b"
  expect electorate(text, [0, 1], each(1..=4)) is none
  expect electorate(text, [0, 1], 5) == some([[0, 0], [0, 0], [0, 0], [1, 1], [1, 1]])
}

test "a fallback that nobody holds wins when the others split" {
  text = "question a:\noptions: x, y, z\notherwise: z\nstatement: a is z excludes a is z"
  expect electorate(text, [2], 2) == some([[0], [1]]) and electorate(text, [2], 3) is none
}

test "the most votes can be a minority, but not a tie" {
  text = "question a:\noptions: x, y, z\nthreshold: most votes\nquestion b:\nstatement: a is x requires b"
  expect electorate(text, [0, 1], 3) is none
  expect electorate(text, [0, 1], 4) == some([[0, 0], [0, 0], [1, 1], [2, 1]])
}

fn meeting(text: Str, demands: [Demand], size: Size) -> List<Answers>? {
  consistent = read_ballot(text).consistent_positions()
  var budget = Budget.new(1_000_000)
  Pool.meeting(demands, consistent, edit budget).electorate(size, edit budget)
}

test "two options tie only among an even number of voters" {
  tie: List<Demand> = [
    :keeps_up(Choice { question: 0, option: 0 }, 1),
    :keeps_up(Choice { question: 0, option: 1 }, 0),
  ]

  expect meeting("question a:", tie, 4) == some([[0], [0], [1], [1]])
  expect meeting("question a:", tie, each(3, 5, 199)) is none
}

test "any consistent voters will do if nothing is demanded" {
  expect meeting("question a:\nstatement: a excludes a", [], 3) == some([[1], [1], [1]])
}
