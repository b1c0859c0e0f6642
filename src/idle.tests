import ./draft { read_ballot }
import ./samples { link }

fn tidied(text: Str, voters: [Answers]) -> List<Answers> {
  group = read_ballot("abstentions: at most 100%\n" + text)
  var budget = Budget.new(1_000_000)
  without_idle_abstentions(group, group.consistent_positions(), voters, edit budget)
}

test "only the abstentions that change a result are kept" {
  expect tidied(link, [[0, none], [0, none], [none, 1]]) == [[0, 0], [0, none], [1, 1]]
}

test "a vote that would be harmless has to be consistent too" {
  expect tidied(link, [[0, 0], [0, none], [1, 1]]) == [[0, 0], [0, none], [1, 1]]
  expect tidied("question a:\nquestion b:", [[0, 0], [0, none], [1, 1]]) == [[0, 0], [0, 1], [1, 1]]
}

test "one further vote can make an earlier voter's abstention idle" {
  // The first voter can't vote for b until the second has voted against it.
  text = link + "threshold: more than 1/2 of votes cast\nquestion c:\nstatement: c excludes b"
  expect tidied(text, [[0, none, 1], [1, none, 0]]) == [[0, 0, 1], [1, 1, 0]]
}

test "nobody abstains on a skipped question" {
  expect tidied(link + "ask if: a is no", [[0, none], [0, none]]) == [[0, 0], [0, 0]]
}

test "a quorum is missed by just one vote" {
  expect tidied("question a:\nquorum: at least 3/4", List.filled(4, [none]))
    == [[0], [0], [none], [none]]
}
