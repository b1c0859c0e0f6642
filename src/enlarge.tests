import ./draft { read_ballot }
import ./samples { dilemma, divided }

// Enlarges the example that these voters make of a draft's statements.
fn contradiction_at(full_size: Size, text: Str, voters: [Answers]) -> Example {
  group = read_ballot(text)
  found =
    contradiction_example(group, voters, group.statements) else panic("the voters are an example")
  enlarged_contradiction(found, group, full_size)
}

fn unmet_at(full_size: Size, text: Str, voters: [Answers]) -> Example {
  group = read_ballot(text)
  found = unmet_example(group, voters, group.statements[0]) else panic("the voters are an example")
  enlarged_unmet(found, group, full_size)
}

test "an enlarged example has the new tallies" {
  expect contradiction_at(200, dilemma, divided).count.tallies
    == [some([134, 66]), some([133, 67]), some([67, 133])]
}

test "an example that has the full size stays as it is" {
  expect contradiction_at(3, dilemma, divided).voters == divided
}

test "an example stops short of a size at which its results would fit together" {
  // With the first column doubled, a is a tie, and fails.
  voters = divided.reversed()
  expect contradiction_at(4, dilemma, voters).voters == voters
  expect contradiction_at(5, dilemma, voters).voters.size == 5
}

test "a tie is only enlarged to an even number" {
  text = "question a:\nquestion b:\noptions: x, y\nthreshold: most votes\nstatement: a requires b is x or b is y"
  tied: List<Answers> = [[0, 0], [0, 1]]
  expect unmet_at(each(98, 99), text, tied).count.tallies == [some([98, 0]), some([49, 49])]
  expect unmet_at(3, text, tied).voters == tied
}

test "rounding doesn't take an example over the limit on abstentions" {
  // Both 67 of 200 and 67 of 199 are more than a third, though the results would be the same.
  text = "abstentions: at most 1/3\nquestion a:\nquestion b:\nstatement: a requires b"
  expect contradiction_at(200, text, [[0, none], [0, 0], [1, 1]]).count.tallies
    == [some([132, 66]), some([66, 66])]
}

test "a result that the fault doesn't rest on is counted afresh" {
  text = dilemma + "question d:\nthreshold: at least 2/3"
  voters: List<Answers> = [[0, 0, 0, 1], [0, 1, 1, 0], [1, 0, 1, 0]]
  expect contradiction_at(198, text, voters).count.results == [0, 0, 1, 0]

  larger = contradiction_at(200, text, voters)
  expect larger.voters.size == 200 and larger.count.results == [0, 0, 1, 1]
}

test "a contradiction quotes the same statements, even if its new results need fewer" {
  text = """
    question a:
    question b:
      options: x, y
      threshold: more than 3/5
    question c:
      threshold: at least 2/3
    statement: a requires b is x
    statement: b is x requires c
    """

  // Three in five leave b undecided, and 61 in 101 adopt x.
  voters: List<Answers> = [[0, 0, 0], [0, 0, 0], [0, 0, 0], [1, 1, 1], [1, 1, 1]]
  larger = contradiction_at(101, text, voters)
  expect larger.voters.size == 101 and larger.count.results == [0, 0, 1]
  expect larger.statements == read_ballot(text).statements
}
