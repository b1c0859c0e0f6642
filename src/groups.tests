import ./draft { read_ballot }
import ./model { realistic_model }

const six_questions = """
  question a:
  question b:
  question c:
  question d:
    ask if: f
  question e:
  question f:
  statement: e requires a is no or c
  statement: f excludes f is no
  """

test "statements and conditions link questions, in either direction" {
  members = split(read_ballot(six_questions))
    .map(group => group.questions.map(question => question.name).join(" "))
  expect members == ["a c e", "b", "d f"]
}

test "a group reads like a ballot of just its questions" {
  groups = split(read_ballot(six_questions))
  alone = read_ballot("question a:\nquestion c:\nquestion e:\nstatement: e requires a is no or c")
  expect groups.map(group => group.statements.size) == [1, 0, 1]
  expect groups[0].statements[0].left == alone.statements[0].left
  expect groups[0].statements[0].right == alone.statements[0].right
  expect groups[2].questions[0].condition.questions() == [1]
}

test "questions share a group only if they're linked" (seed: Int) {
  modeled = realistic_model(seed, List.filled(20, 2), 6)
  expect split(read_ballot(modeled.draft()))
      .map(group => group.questions.map(question => question.name))
    == modeled.groups().map(group => group.map(at => "q{at}"))
}
