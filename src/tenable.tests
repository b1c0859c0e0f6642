import ./draft { read_ballot }

test "answers are tenable exactly when a listed position has them" (
  listed: List<(Bool, Bool, Bool)>,
  wanted: (Bool?, Bool?, Bool?),
) {
  positions: List<Answers> = listed.map(((a, b, c)) => [Size(Int(a)), Size(Int(b)), Size(Int(c))])
  answers: Answers =
    [wanted.0, wanted.1, wanted.2].map(answer => answer.map(is_no => Size(Int(is_no))))
  expect Tenable.new(read_ballot("question a:\nquestion b:\nquestion c:"), positions).has(answers)
    == positions.any(
      position => [0, 1, 2].all(at => answers[at] is none or answers[at] == position[at])
    )
}
