// Reads a draft ballot's file, whose format README.md describes.
import unicode
import ./ballot { Abstentions, Ballot, Question, Source, Threshold, can_pass_twice }
import ./clauses
import ./labels { Label, label_within, question_name, spelling_of }
import ./mistakes { Mistake, mistake }
import ./names { Names, checked_name, name_fault }
import ./voting_rules { Stated, VotingRules, read_abstentions, read_quorum, read_threshold }

// A question's lines, before their values are read.
type Entry {
  name: Text,
  wording: Source,
  settings: Map<Label, Source> = Map(),
  commented_out: Source? = none,  // The name in the first comment below it that's another question.
}

type Outline {
  abstentions: Abstentions? = none,
  defaults: VotingRules = VotingRules {},
  entries: List<Entry> = [],
  name_keys: Set<Text> = Set(),
  statements: List<Source> = [],
}

// Conditions and statements are read last, since they may name a question that comes below them.
pub fn read_ballot(text: Str) -> Ballot {
  var outline = Outline {}

  // Hebrew and Arabic text often holds these invisible marks of direction. They go first, so that
  // they can't hide anything from the rules below.
  unmarked = text.replace("\u{200E}", "").replace("\u{200F}", "").replace("\u{61C}", "")
  with_line_feeds = unmarked.trim_prefix("\u{FEFF}").replace("\r\n", "\n").replace("\r", "\n")
  for index, untrimmed in with_line_feeds.lines() {
    line = unicode.trim(untrimmed)
    refuse_inner_break(line, index + 1)
    if line.is_empty() { continue }
    if line.starts_with("#") {
      outline.add_comment(line, index + 1)
      continue
    }

    (label, some(value)) = line.cut(':') else fail Mistake {
      line: index + 1,
      message: "expected a label and a colon, as in 'question NAME: WORDING'",
    }

    outline.add(label, Source { line: index + 1, text: unicode.trim(value) })
  }

  var questions = read_questions(outline)
  names = Names.new(questions)
  for edit question in questions {
    if question.condition_source is some(source) {
      question.condition = clauses.read_condition(names, source)
    }
  }

  statements = outline.statements.map(source => clauses.read_statement(names, source))
  Ballot { questions, statements, abstentions: outline.abstentions }
}

// Some editors start a new line at these characters, and others don't. So there's no telling
// whether the text after one is a line of its own, or just more of a comment or a question's
// wording.
fn refuse_inner_break(line: Str, line_number: Size) {
  for c in line.chars {
    if c is '\u{B}' | '\u{C}' | '\u{85}' | '\u{2028}' | '\u{2029}' {
      code = Int(c).hex(4).upper_ascii()
      fail Mistake {
        line: line_number,
        message: "there's an unusual line break (U+{code}), so retype it or remove it",
      }
    }
  }
}

fn Outline.add(edit self, typed_label: Str, value: Source) {
  words = unicode.words(typed_label)
  if question_name(words) is some(name) {
    @add_question(name, value)
    return
  }

  spelling = spelling_of(words)
  label = Label.spelled(spelling) else fail mistake(value, "there's no label '{spelling}'")
  match label {
    :statement => @statements.push(value)
    :abstentions => {
      @expect_at_top(label, value, is_repeat: @abstentions is not none)
      @abstentions = read_abstentions(value)
    }
    :default_threshold => {
      @expect_at_top(label, value, is_repeat: @defaults.threshold is not none)
      @defaults.threshold = read_threshold(value)
    }
    :default_quorum => {
      @expect_at_top(label, value, is_repeat: @defaults.quorum is not none)
      @defaults.quorum = read_quorum(value)
    }
    :options | :threshold | :quorum | :otherwise | :condition => @add_setting(label, value)
  }
}

fn Outline.add_question(edit self, typed_name: Str, wording: Source) {
  name = checked_name(typed_name, wording)
  if not @name_keys.add(unicode.name_key(name)) {
    fail mistake(wording, "there's already a question named '{name}'")
  }

  // If the line break after a wording is left out, the next line would be read as more wording.
  if label_within(wording.text) is some(label) {
    fail mistake(
      wording,
      "the wording holds the label '{label}:', so start a new line there, or reword it without the colon",
    )
  }

  @entries.push(Entry { name, wording })
}

fn Outline.add_setting(edit self, label: Label, value: Source) {
  edit entry =
    @entries.last() else fail mistake(value, "'{label.text}' has to come below a question")
  if entry.commented_out is some(other) {
    fail mistake(
      value,
      "'{label.text}' is below the commented-out question '{other.text}', so comment it out too, or move it above line {other.line} if it's meant for '{entry.name}'",
    )
  }

  if entry.settings.has(label) {
    fail mistake(value, "'{entry.name}' already has '{label.text}'")
  }

  entry.settings[label] = value
}

// The settings below a commented-out question may be its own, and mustn't go to the one above it.
fn Outline.add_comment(edit self, line: Str, line_number: Size) {
  (_, comment) = unicode.split_prefix_where(line, c => c == '#' or c.is_space())
  (label, some(_)) = comment.cut(':') else return
  name = question_name(unicode.words(label)) else return
  if name_fault(name) is not none { return }

  edit entry = @entries.last() else return
  if entry.commented_out is none and unicode.name_key(name) != unicode.name_key(entry.name) {
    entry.commented_out = Source { line: line_number, text: name }
  }
}

fn Outline.expect_at_top(self, label: Label, value: Source, is_repeat: Bool) {
  if is_repeat or not @entries.is_empty() {
    fail mistake(value, "'{label.text}' can only come once, above the first question")
  }
}

// The questions have no conditions yet, just their sources.
fn read_questions(outline: Outline) -> List<Question> {
  var questions = List<Question>(), needless_rule = outline.defaults.mistake_without_abstentions()
  for entry in outline.entries {
    var question = question_with_options(entry)
    own = own_rules(entry)
    if (own.quorum else outline.defaults.quorum) is some(stated) { question.quorum = stated.rule }
    if (own.threshold else outline.defaults.threshold) is some(stated) {
      set_threshold(edit question, stated)
    }

    questions.push(question)
    if needless_rule is none { needless_rule = own.mistake_without_abstentions() }
  }

  // Any other mistake in the questions is reported first, even if it's further down.
  if outline.abstentions is none and needless_rule is some(first) { fail first }
  questions
}

fn question_with_options(entry: Entry) -> Question {
  var question = Question {
    name: entry.name,
    wording: entry.wording.text,
    condition_source: entry.settings.get(:condition),
  }

  if entry.settings.get(:options) is some(source) { question.options = read_options(source) }
  question.fallback = read_fallback(question.options, entry.settings.get(:otherwise))
  question
}

fn own_rules(entry: Entry) -> VotingRules {
  var rules = VotingRules {}
  if entry.settings.get(:quorum) is some(source) { rules.quorum = read_quorum(source) }
  if entry.settings.get(:threshold) is some(source) { rules.threshold = read_threshold(source) }
  rules
}

fn set_threshold(edit question: Question, stated: Stated<Threshold>) {
  Stated { rule: threshold, source } = stated

  // A motion is one option against a fallback. Only that option is held to the threshold.
  is_motion = question.options.size == 2 and question.fallback is not none
  if can_pass_twice(threshold) and not is_motion {
    of_what = if threshold is :share(_, :all_voters) { " of the votes" } else { "" }
    fail mistake(source, "two options of '{question.name}' could both get {source.text}{of_what}")
  }

  if threshold is :most_votes and question.fallback is not none and not is_motion {
    fail mistake(source, "'most votes' can't go with the 'otherwise' of '{question.name}'")
  }

  question.threshold = if threshold is :most_votes and is_motion {
    :share(ballot.over_half, :votes_cast)
  } else {
    threshold
  }

  question.threshold_text = source.text
}

fn read_options(source: Source) -> List<Text> {
  typed = source.text.bytes
  for at in 2..typed.size {
    if typed[at - 2].is_digit() and typed[at - 1] == ',' and typed[at].is_digit() {
      fail mistake(
        source,
        "a comma between two digits is unclear, so write one number like 2500 or 2.5, or two options like 2, 500",
      )
    }
  }

  options = source.text.split(',').map(name => checked_name(unicode.trim(name), source))
  if options.size < 2 {
    fail mistake(source, "a question needs two options or more, with commas between")
  }

  var keys = Set<Text>()
  for option in options {
    if not keys.add(unicode.name_key(option)) { fail mistake(source, "'{option}' is listed twice") }
  }

  options
}

// A yes-or-no question falls back on no, unless it says otherwise.
fn read_fallback(options: [Text], otherwise: Source?) -> Size? {
  keys = options.map(option => unicode.name_key(option))
  source = otherwise
    else return if keys.size == 2 and keys.has("yes") { keys.find("no") } else { none }
  keys.find(unicode.name_key(source.text))
    else fail mistake(source, "'{source.text}' isn't one of the question's options")
}
