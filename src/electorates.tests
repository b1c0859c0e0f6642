import ./draft { read_ballot }
import ./formula { Choice }
import ./samples { link }

// What the electorate has to do.
type Goal = adopt(Answers) | meet(List<Demand>)

fn electorate(text: Str, goal: Goal, size: Size) -> List<Answers>? {
  group = read_ballot(text)
  consistent = group.consistent_positions()
  var budget = Budget.new(1_000_000)
  pool = match goal {
    :adopt(wanted) => Pool.for_answers(wanted, group, consistent, edit budget)
    :meet(demands) => Pool.for_demands(demands, group, consistent, edit budget)
  }

  pool.electorate(group, size, edit budget)
}

test "two majorities always share a voter" {
  expect electorate(link, :adopt([0, 1]), each(1..=20)) is none
}

test "a motion can pass while one that it requires misses a higher threshold" {
  text = "question a:\nquestion b:\nthreshold: at least 2/3\nstatement: a requires b"
  expect electorate(text, :adopt([0, 1]), each(1..=4)) is none
  expect electorate(text, :adopt([0, 1]), 5) == some([[0, 0], [0, 0], [0, 0], [1, 1], [1, 1]])
}

test "a fallback that nobody holds wins when the others split" {
  text = "question a:\noptions: x, y, z\notherwise: z\nstatement: a is z excludes a is z"
  expect electorate(text, :adopt([2]), 2) == some([[0], [1]])
    and electorate(text, :adopt([2]), 3) is none
}

test "the most votes can be a minority, but not a tie" {
  text = "question a:\noptions: x, y, z\nthreshold: most votes\nquestion b:\nstatement: a is x requires b"
  expect electorate(text, :adopt([0, 1]), 3) is none
  expect electorate(text, :adopt([0, 1]), 4) == some([[0, 0], [0, 0], [1, 1], [2, 1]])
}

test "an abstention can sink a motion that a majority holds, once the share allows for one" {
  text = "abstentions: at most 20%\n" + link
  expect electorate(text, :adopt([0, 1]), each(1..=4)) is none
  expect electorate(text, :adopt([0, 1]), 5) == some([[0, 0], [0, 0], [0, none], [1, 1], [1, 1]])
}

const of_votes_cast = """
  abstentions: at most 10%
  question a:
    threshold: at least 60% of votes cast
  question b:
    threshold: more than 1/2 of votes cast
  statement: a requires b
  """

test "different voters may abstain on each question" {
  expect electorate(of_votes_cast, :adopt([0, 1]), each(1..=10)) is none

  voters = electorate(of_votes_cast, :adopt([0, 1]), 11) else panic("11 voters are enough")
  expect voters.chunks_by(voter => voter).map(bloc => (bloc.size, copy bloc[0]))
    == [(5, [0, 0]), (1, [0, none]), (4, [1, 1]), (1, [none, 1])]
}

test "nobody abstains if that would lose the quorum" {
  expect electorate("default quorum: at least 95%\n" + of_votes_cast, :adopt([0, 1]), each(1..=200))
    is none
}

test "the leads over several rivals share a question's abstentions" {
  text = """
    abstentions: at most 1/3
    question a:
      options: x, y, z
      threshold: most votes
    question b:
      threshold: at least 2/3
    statement: b excludes a is x
    """

  // Of three voters, one can hold x, and it would take an abstention for each rival.
  expect electorate(text, :adopt([0, 0]), each(1..=5)) is none
  expect electorate(text, :adopt([0, 0]), 6)
    == some([[0, 1], [0, 1], [1, 0], [2, 0], [none, 0], [none, 0]])

  // This quorum lets just one of six voters abstain, but two of nine.
  with_quorum = "default quorum: more than 2/3\n" + text
  expect electorate(with_quorum, :adopt([0, 0]), each(1..=8)) is none
  expect electorate(with_quorum, :adopt([0, 0]), 9) is not none
}

test "two options tie only among an even number of votes" {
  tie: List<Demand> = [
    :keeps_up(Choice { question: 0, option: 0 }, 1),
    :keeps_up(Choice { question: 0, option: 1 }, 0),
  ]

  expect electorate("question a:", :meet(tie), 4) == some([[0], [0], [1], [1]])
  expect electorate("question a:", :meet(tie), each(3, 5, 199)) is none
  expect electorate("abstentions: at most 1/3\nquestion a:", :meet(tie), 3)
    == some([[0], [1], [none]])
}

test "any consistent voters will do if nothing is demanded" {
  expect electorate("question a:\nstatement: a excludes a", :meet([]), 3) == some([[1], [1], [1]])
}
