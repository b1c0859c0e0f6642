// Words the findings for the secretariat.
import printf
import ./ballot { Ballot, Question, Source }
import ./order { LaterVote }
import ./review { Review }

pub fn report(reviews: [Review]) -> Text {
  var sections = List<List<Text>>()
  for reviewed in reviews {
    for later in reviewed.later_votes { sections.push(later_vote_lines(reviewed.group, later)) }
  }

  sections.push(summary_lines(reviews))

  // The lines quote the draft, which mustn't be able to send commands to a terminal.
  sections
    .map(lines => lines.map(line => printf.replace_control_chars(line) + "\n").join(""))
    .join("\n")
}

fn later_vote_lines(group: Ballot, later: LaterVote) -> List<Text> {
  question = group.questions[later.question]
  awaited = if later.awaited == later.question {
    "its own result"
  } else {
    "{group.questions[later.awaited].name}, which is voted on after it"
  }

  var lines: List<Text> = ["LATER VOTE: asking {question.name} depends on {awaited}"]
  lines.append(condition_lines(question))
  lines.push("  There's no such result yet when it comes up, so that part counts as not met.")
  lines
}

fn condition_lines(question: Question) -> List<Text> {
  source = question.condition_source else return []
  ["    line {source.line}: ask {question.name} if {one_line(source)}"]
}

fn one_line(source: Source) -> Text { source.text.replace("\t", " ") }

fn summary_lines(reviews: [Review]) -> List<Text> {
  questions = reviews.sum(reviewed => reviewed.group.questions.size)
  problems = reviews.sum(reviewed => reviewed.problem_count())
  [
    "{questions.with_noun("question", "questions")} in {reviews.size.with_noun("group", "groups")}: "
      + "{problems.with_noun("problem", "problems")}.",
  ]
}
