import ./count { count_votes }
import ./draft { read_ballot }
import ./formula { Answers }

// The next aims toward leaving the first statement unmet, after a unanimous vote for a position.
fn aims_after(text: Str, position: Answers, plan: Plan = Plan {}) -> List<Aim> {
  group = read_ballot(text)
  plan.next_aims(group.statements[0], group.questions, count_votes(group.questions, [position]))
}

fn choice(question: Size, option: Size) -> Choice { Choice { question, option } }

const sites = "question a:\nquestion b:\noptions: x, y, z\nstatement: a requires b is x\n"

test "the required option has to miss its share, or else be caught by a rival" {
  expect aims_after(sites, [0, 0]) == [:misses(choice(1, 0))]
  expect aims_after(sites + "threshold: most votes", [0, 0])
    == [:tops(choice(1, 1)), :tops(choice(1, 2))]
}

test "a question that always has a result gives nothing to aim for" {
  expect aims_after(sites + "otherwise: z", [0, 0]).is_empty()
}

const with_quorum = "abstentions: at most 1/2\n" + sites + "quorum: at least 2/3\n"

test "a required question can miss its quorum, whatever its fallback" {
  expect aims_after(with_quorum, [0, 0]) == [:misses(choice(1, 0)), :lacks_quorum(1)]
  expect aims_after(with_quorum + "otherwise: z", [0, 0]) == [:lacks_quorum(1)]
}

test "a plan doesn't both count a question's votes and miss its quorum" {
  expect aims_after(with_quorum, [0, 0], Plan { reached: [:misses(choice(1, 1))] })
    == [:misses(choice(1, 0))]
}

test "a question is skipped by undoing any part of its condition, however far back" {
  text = """
    question a:
    question b:
      ask if: a is no
    question c:
      ask if: b
    question d:
    statement: d requires c
    """

  expect aims_after(text, [1, 0, 0, 0]) == [:wins(choice(0, 0)), :misses(choice(1, 0))]
}

test "of the things that all have to change, the one with the fewest aims goes first" {
  expect aims_after(sites + "threshold: most votes", [1, 0]) == [:wins(choice(0, 0))]
}

test "a plan leaves out the aims that it avoids or rules out" {
  text = sites + "threshold: most votes"
  expect aims_after(text, [0, 0], Plan { avoided: [:tops(choice(1, 1))] }) == [:tops(choice(1, 2))]
  expect aims_after(text, [0, 0], Plan { reached: [:wins(choice(1, 0))] }).is_empty()
}

test "an option tops the poll by keeping up with each rival" {
  text = sites + "threshold: most votes"
  plan = Plan { reached: [:tops(choice(1, 1))] }
  expect plan.demands(read_ballot(text)) == [:keeps_up(choice(1, 1), 0), :keeps_up(choice(1, 1), 2)]
  expect plan.demands(read_ballot("abstentions: at most 10%\n" + text))
    == [:keeps_up(choice(1, 1), 0), :keeps_up(choice(1, 1), 2), :heads_poll(choice(1, 1), 0)]
}
