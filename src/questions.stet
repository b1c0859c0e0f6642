// Reads each question's options, fallback, quorum and threshold from its lines in the outline.
import unicode
import ./ballot { Question, Source, Threshold, can_pass_twice }
import ./mistakes { mistake }
import ./names { checked_name }
import ./outline { Entry, Outline }
import ./voting_rules { Stated, VotingRules, read_quorum, read_threshold }

// The questions have no conditions yet, just their sources.
pub fn read_questions(outline: Outline) -> List<Question> {
  var questions = List<Question>(), needless_rule = outline.defaults.mistake_without_abstentions()
  for entry in outline.entries {
    var question = question_with_options(entry)
    own = own_rules(entry)
    if (own.quorum else outline.defaults.quorum) is some(stated) { question.quorum = stated.rule }
    if (own.threshold else outline.defaults.threshold) is some(stated) {
      set_threshold(edit question, stated)
    }

    questions.push(question)
    if needless_rule is none { needless_rule = own.mistake_without_abstentions() }
  }

  // Any other mistake in the questions is reported first, even if it's further down.
  if outline.abstentions is none and needless_rule is some(first) { fail first }
  questions
}

fn question_with_options(entry: Entry) -> Question {
  var question = Question {
    name: entry.name,
    wording: entry.wording.text,
    condition_source: entry.settings.get(:condition),
  }

  if entry.settings.get(:options) is some(source) { question.options = read_options(source) }
  question.fallback = read_fallback(question.options, entry.settings.get(:otherwise))
  question
}

fn own_rules(entry: Entry) -> VotingRules {
  var rules = VotingRules {}
  if entry.settings.get(:quorum) is some(source) { rules.quorum = read_quorum(source) }
  if entry.settings.get(:threshold) is some(source) { rules.threshold = read_threshold(source) }
  rules
}

fn set_threshold(edit question: Question, stated: Stated<Threshold>) {
  Stated { rule: threshold, source } = stated

  // A motion is one option against a fallback. Only that option is held to the threshold.
  is_motion = question.options.size == 2 and question.fallback is not none
  if can_pass_twice(threshold) and not is_motion {
    of_what = if threshold is :share(_, :all_voters) { " of the votes" } else { "" }
    fail mistake(source, "two options of '{question.name}' could both get {source.text}{of_what}")
  }

  if threshold is :most_votes and question.fallback is not none and not is_motion {
    fail mistake(source, "'most votes' can't go with the 'otherwise' of '{question.name}'")
  }

  question.threshold = if threshold is :most_votes and is_motion {
    :share(ballot.over_half, :votes_cast)
  } else {
    threshold
  }

  question.threshold_text = source.text
}

fn read_options(source: Source) -> List<Text> {
  typed = source.text.bytes
  for at in 2..typed.size {
    if typed[at - 2].is_digit() and typed[at - 1] == ',' and typed[at].is_digit() {
      fail mistake(
        source,
        "a comma between two digits is unclear, so write one number like 2500 or 2.5, or two options like 2, 500",
      )
    }
  }

  options = source.text.split(',').map(name => checked_name(unicode.trim(name), source))
  if options.size < 2 {
    fail mistake(source, "a question needs two options or more, with commas between")
  }

  var keys = Set<Text>()
  for option in options {
    if not keys.add(unicode.name_key(option)) { fail mistake(source, "'{option}' is listed twice") }
  }

  options
}

// A yes-or-no question falls back on no, unless it says otherwise.
fn read_fallback(options: [Text], otherwise: Source?) -> Size? {
  keys = options.map(option => unicode.name_key(option))
  source = otherwise
    else return if keys.size == 2 and keys.has("yes") { keys.find("no") } else { none }
  keys.find(unicode.name_key(source.text))
    else fail mistake(source, "'{source.text}' isn't one of the question's options")
}
