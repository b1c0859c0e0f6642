// Words the findings for the secretariat.
import printf
import unicode
import unicode/wrapping
import ./ballot { Abstentions, Ballot, Question, Statement }
import ./count { has_quorum, votes_cast }
import ./example { Example }
import ./formula { Answers, Choice }
import ./impossible { Impossible }
import ./order { LaterVote }
import ./review { Review }

// What an example shows, and what it says of the questions that have no result.
table Fault     | heading: Str    | remark: Str {
  contradiction | "CONTRADICTION" | "and none would fit"
  unmet         | "UNMET"         | "so that isn't met"
}

// `full_size` is the number of voters that the examples were enlarged toward, if they were.
pub fn report(
  reviews: [Review],
  max_voters: Size,
  abstentions: Abstentions?,
  full_size: Size?,
) -> Text {
  var sections = List<List<Text>>()
  for reviewed in reviews {
    for later in reviewed.later_votes { sections.push(later_vote_lines(reviewed.group, later)) }
    for found in reviewed.impossible { sections.push(impossible_lines(reviewed.group, found)) }
    for found in reviewed.contradictions {
      sections.push(example_lines(reviewed.group, found, :contradiction, full_size))
    }

    for found in reviewed.unmet {
      sections.push(example_lines(reviewed.group, found, :unmet, full_size))
    }
  }

  for reviewed in reviews {
    if unchecked_reason(reviewed) is some(reason) {
      sections.push(wrapped("UNCHECKED: {question_names(reviewed.group)}") + ["  {reason}"])
    }
  }

  sections.push(summary_lines(reviews, max_voters, abstentions))

  // The lines quote the draft, which mustn't be able to send commands to a terminal.
  sections
    .map(lines => lines.map(line => printf.replace_control_chars(line) + "\n").join(""))
    .join("\n")
}

fn later_vote_lines(group: Ballot, later: LaterVote) -> List<Text> {
  question = group.questions[later.question]
  awaited = if later.awaited == later.question {
    "its own result"
  } else {
    "{group.questions[later.awaited].name}, which is voted on after it"
  }

  var lines: List<Text> = ["LATER VOTE: asking {question.name} depends on {awaited}"]
  lines.append(condition_lines(question))
  lines.push("  There's no such result yet when it comes up, so that part counts as not met.")
  lines
}

fn impossible_lines(group: Ballot, found: Impossible) -> List<Text> {
  var lines: List<Text> = match found.obstacle {
    :no_position => wrapped("IMPOSSIBLE: every option of {question_names(group)}")
      + ["  Nobody can hold a position that keeps all of these:"]
    :never_asked(at) => [
      "IMPOSSIBLE: every option of {group.questions[at].name}",
      "  No results that fit together lead to this question being asked:",
    ] + path_lines(group, at)
    :ruled_out(choice) => [
      "IMPOSSIBLE: {choice_text(group, choice)}",
      "  No consistent position includes this option:",
    ]
    :not_when_asked(choice) => [
      "IMPOSSIBLE: {choice_text(group, choice)}",
      "  It contradicts any results that lead to its question being asked:",
    ] + path_lines(group, choice.question)
  }

  lines.append(statement_lines(found.statements))
  lines
}

// The conditions of a question and of the earlier questions that it waits for, in ballot order.
fn path_lines(group: Ballot, last: Size) -> List<Text> {
  var on_path = Set.of([last]), lines = List<Text>()
  for at in reverse 0..=last {
    if not on_path.has(at) { continue }
    on_path.extend(group.questions[at].condition.questions())
    lines = condition_lines(group.questions[at]) + lines
  }

  lines
}

fn example_lines(group: Ballot, found: Example, fault: Fault, full_size: Size?) -> List<Text> {
  named = Set.of(
    found.statements.flat_map(statement => statement.left.questions() + statement.right.questions())
  )
  var adopted = List<Text>(), open = List<Text>()
  for at, question in group.questions {
    if not named.has(at) { continue }
    if found.count.results[at] is some(option) {
      wording = if question.wording.is_empty() { "" } else { "  ({one_line(question.wording)})" }
      adopted.push("    {choice_text(group, Choice { question: at, option })}{wording}")
    } else {
      open.push(question.name)
    }
  }

  var lines: List<Text> = ["{fault.heading}: {found.voters.size} consistent voters could adopt"]
  lines.append(adopted)
  lines.push("  although the draft says")
  lines.append(statement_lines(found.statements))
  if not open.is_empty() {
    lines.push("  There's no result for {open.join(", ")}, {fault.remark}.")
  }

  if full_size is some(size) and found.voters.size < size {
    lines.push(
      "  Rounding spoils this example for {size} voters, so it has {found.voters.size}. That doesn't mean that {size} are safe."
    )
  }

  lines.push("")
  for row in vote_table(group, found).lines() { lines.push("  {row}") }
  lines
}

// A row for each question, with a column for each run of voters who agree on everything.
fn vote_table(group: Ballot, found: Example) -> Text {
  var header: List<Text> = ["Question"], blocs = List<Answers>(), seated = 0
  for bloc in found.voters.chunks_by(voter => voter) {
    first = seated + 1
    seated += bloc.size
    header.push(if first == seated { "Voter {first}" } else { "Voters {first}-{seated}" })
    blocs.push(bloc[0])
  }

  var rows: List<List<Text>> = [header + ["Tally", "Threshold", "Result"]]
  for at, question in group.questions {
    var row: List<Text> = [question.name]
    for voter in blocs {
      row.push(if voter[at] is some(option) { question.options[option] } else { "(abstains)" })
    }

    rows.push(row + count_cells(question, at, found))
  }

  unicode.format_table(rows, [])
}

fn count_cells(question: Question, at: Size, found: Example) -> List<Text> {
  votes = found.count.tallies[at] else return ["-", "-", "(skipped)"]
  cast = votes_cast(found.voters, at)
  var tally =
    List.filled_by(votes.size, option => "{question.options[option]} {votes[option]}").join(", ")
  if cast < found.voters.size { tally.add(" ({found.voters.size - cast} abstained)") }

  var rule = one_line(question.threshold_text)
  if question.fallback is some(option) { rule.add(", or else {question.options[option]}") }
  if question.quorum is some(quorum) { rule.add("; quorum {one_line(quorum.text)}") }

  outcome = match found.count.results[at] {
    some(option) => question.options[option]
    none if has_quorum(question, cast, found.voters.size) => "(undecided)"
    none => "(no quorum)"
  }

  [tally, rule, outcome]
}

fn unchecked_reason(reviewed: Review) -> Text? {
  match reviewed.coverage {
    :complete => none
    :stopped_on_contradictions(voters) => "The search for contradictions grew too large at {voters} voters, so some may have been missed."
    :stopped_on_unmet(voters) => "The search for unmet requirements grew too large at {voters} voters, so some may have been missed."
    :too_large => "This group can be answered in more than {review.max_positions.with_commas()} ways, so only the order of its votes was checked."
  }
}

fn choice_text(group: Ballot, choice: Choice) -> Text {
  question = group.questions[choice.question]
  "{question.name} is {question.options[choice.option]}"
}

fn question_names(group: Ballot) -> Text {
  group.questions.map(question => question.name).join(", ")
}

// Breaks a long line, and indents the rest of it.
fn wrapped(line: Str) -> List<Text> {
  var rows = wrapping.at_spaces(line, 92.0, word => F64(unicode.display_width(word)))
  for edit row in rows[1..] { row.insert(0, "    ") }
  rows
}

fn statement_lines(statements: [Statement]) -> List<Text> {
  statements.map(statement => "    line {statement.source.line}: {one_line(statement.source.text)}")
}

fn condition_lines(question: Question) -> List<Text> {
  source = question.condition_source else return []
  ["    line {source.line}: ask {question.name} if {one_line(source.text)}"]
}

fn one_line(text: Str) -> Text { text.replace("\t", " ") }

fn summary_lines(reviews: [Review], max_voters: Size, abstentions: Abstentions?) -> List<Text> {
  questions =
    reviews.sum(reviewed => reviewed.group.questions.size).with_noun("question", "questions")
  groups = reviews.size.with_noun("group", "groups")
  problems = reviews.sum(reviewed => reviewed.problem_count()).with_noun("problem", "problems")
  unchecked = reviews.count(reviewed => reviewed.is_unchecked()).with_noun("group", "groups")
  abstaining =
    abstentions.map(limit => ", with {one_line(limit.text)} abstaining on each question") else ""
  [
    "{questions} in {groups}: {problems}, {unchecked} unchecked.",
    "The search was for electorates of up to {max_voters} voters{abstaining}.",
  ]
}
