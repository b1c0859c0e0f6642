import ./draft { read_ballot }
import ./samples { dilemma, divided, link }

fn example_on(text: Str, voters: [Answers]) -> Example? {
  group = read_ballot(text)
  contradiction_example(group, voters, group.statements)
}

test "the classic dilemma is an example" {
  example = example_on(dilemma, divided) else panic("a and b pass, and c fails")
  expect example.count.tallies == [some([2, 1]), some([2, 1]), some([1, 2])]
  expect example.count.results == [0, 0, 1] and example.statements.size == 1
}

test "an inconsistent voter is no example" {
  expect example_on(dilemma, [[0, 0, 1], [0, 1, 1], [1, 0, 1]]) is none
}

test "results that fit together are no example" {
  expect example_on(dilemma, divided + [[0, 0, 0], [0, 0, 0]]) is none
}

test "a vote that would be skipped contradicts nothing" {
  expect example_on(dilemma + "ask if: a is no", divided) is none
}

test "an empty room is no example" {
  expect example_on("question a:\nstatement: a is no requires a", []) is none
}

test "voters may abstain in an example, but no more than the draft allows on one question" {
  voters: List<Answers> = [[0, 0], [0, none], [none, 1]]
  expect example_on("abstentions: at most 1/3\n" + link, voters) is not none
  expect example_on(each("", "abstentions: at most 33%\n") + link, voters) is none
  expect example_on("abstentions: at most 1/3\n" + link, [[0, none], [0, none], [1, 1]]) is none
}

test "an abstention doesn't hide that a voter's other votes are inconsistent" {
  text = "abstentions: at most 100%\nquestion c:\n" + link + "statement: b requires c"
  expect example_on(text, [[none, 0, none]]) is not none
  expect example_on(text, [[1, 0, none]]) is none
}

// The statement is about a motion, a choice of x or y that needs every vote, and a second motion.
fn is_unmet(statement: Str, voters: [Answers]) -> Bool {
  group = read_ballot(
    "question a:\nquestion b:\noptions: x, y\nthreshold: at least 100%\nquestion c:\nstatement: {statement}"
  )

  unmet_example(group, voters, group.statements[0]) is not none
}

// These voters adopt a, leave b undecided and reject c.
const undecided: List<Answers> = [[0, 0, 1], [0, 0, 1], [1, 1, 1]]

test "a question with no result meets no requirement" {
  expect is_unmet(each("a requires b is x", "a requires b is not y"), undecided)
  expect is_unmet("a requires b is x or b is y", undecided)
}

test "a statement isn't unmet if it's an exclusion, isn't called for, or is met another way" {
  expect not is_unmet("a excludes b is y", undecided)
  expect not is_unmet("c requires b is x", undecided)
  expect not is_unmet("a requires b is x or c is no", undecided)
}

test "only the right side's missing results leave a statement unmet" {
  // The motions tie and fail, which contradicts the statement.
  expect not is_unmet("a is no or b is y requires c", [[1, 0, 0], [0, 0, 1], [1, 1, 0], [0, 0, 1]])
}

test "an inconsistent voter, or an empty room, leaves nothing unmet" {
  expect not is_unmet("a requires b is x", undecided + [[0, 1, 1]])
  expect not is_unmet("a is no requires b is x", [])
}
