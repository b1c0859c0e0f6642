import ./draft { read_ballot }

fn example_on(text: Str, voters: [Answers]) -> Example? {
  group = read_ballot(text)
  example_of(group, voters, group.statements)
}

const dilemma = "question a:\nquestion b:\nquestion c:\nstatement: a and b requires c"
const divided: List<Answers> = [[0, 0, 0], [0, 1, 1], [1, 0, 1]]

test "the classic dilemma is an example" {
  example = example_on(dilemma, divided) else panic("a and b pass, and c fails")
  expect example.count.tallies == [some([2, 1]), some([2, 1]), some([1, 2])]
  expect example.count.results == [0, 0, 1] and example.statements.size == 1
}

test "an inconsistent voter is no example" {
  expect example_on(dilemma, [[0, 0, 1], [0, 1, 1], [1, 0, 1]]) is none
}

test "results that fit together are no example" {
  expect example_on(dilemma, divided + [[0, 0, 0], [0, 0, 0]]) is none
}

test "a vote that would be skipped contradicts nothing" {
  expect example_on(dilemma + "\nask if: a is no", divided) is none
}

test "an empty room is no example" {
  expect example_on("question a:\nstatement: a is no requires a", []) is none
}
