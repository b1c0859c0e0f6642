// Sorts a draft's lines by their labels, and gives each setting to its question.
import unicode
import ./ballot { Abstentions, Source }
import ./labels { Label, label_within, question_name, spelling_of }
import ./lines { for_each_line }
import ./mistakes { Mistake, mistake }
import ./names { checked_name, name_fault }
import ./voting_rules { VotingRules, read_abstentions, read_quorum, read_threshold }

// A question's lines, before their values are read.
pub type Entry {
  pub readonly name: Text,
  pub readonly wording: Source,
  pub readonly settings: Map<Label, Source> = Map(),
  commented_out: Source? = none,  // The name in the first comment below it that's another question.
}

pub type Outline {
  pub readonly abstentions: Abstentions? = none,
  pub readonly defaults: VotingRules = VotingRules {},
  pub readonly entries: List<Entry> = [],
  pub readonly statements: List<Source> = [],
  name_keys: Set<Text> = Set(),
}

pub fn read_outline(text: Str) -> Outline {
  var outline = Outline {}
  for_each_line(text, (line, line_number) => {
    if line.starts_with("#") {
      outline.add_comment(line, line_number)
      return
    }

    (label, some(value)) = line.cut(':') else fail Mistake {
      line: line_number,
      message: "expected a label and a colon, as in 'question NAME: WORDING'",
    }

    outline.add(label, Source { line: line_number, text: unicode.trim(value) })
  })

  outline
}

fn Outline.add(edit self, typed_label: Str, value: Source) {
  words = unicode.words(typed_label)
  if question_name(words) is some(name) {
    @add_question(name, value)
    return
  }

  spelling = spelling_of(words)
  label = Label.spelled(spelling) else fail mistake(value, "there's no label '{spelling}'")
  match label {
    :statement => @statements.push(value)
    :abstentions => {
      @expect_at_top(label, value, is_repeat: @abstentions is not none)
      @abstentions = read_abstentions(value)
    }
    :default_threshold => {
      @expect_at_top(label, value, is_repeat: @defaults.threshold is not none)
      @defaults.threshold = read_threshold(value)
    }
    :default_quorum => {
      @expect_at_top(label, value, is_repeat: @defaults.quorum is not none)
      @defaults.quorum = read_quorum(value)
    }
    :options | :threshold | :quorum | :otherwise | :condition => @add_setting(label, value)
  }
}

fn Outline.add_question(edit self, typed_name: Str, wording: Source) {
  name = checked_name(typed_name, wording)
  if not @name_keys.add(unicode.name_key(name)) {
    fail mistake(wording, "there's already a question named '{name}'")
  }

  // If the line break after a wording is left out, the next line would be read as more wording.
  if label_within(wording.text) is some(label) {
    fail mistake(
      wording,
      "the wording holds the label '{label}:', so start a new line there, or reword it without the colon",
    )
  }

  @entries.push(Entry { name, wording })
}

fn Outline.add_setting(edit self, label: Label, value: Source) {
  edit entry =
    @entries.last() else fail mistake(value, "'{label.text}' has to come below a question")
  if entry.commented_out is some(other) {
    fail mistake(
      value,
      "'{label.text}' is below the commented-out question '{other.text}', so comment it out too, or move it above line {other.line} if it's meant for '{entry.name}'",
    )
  }

  if entry.settings.has(label) {
    fail mistake(value, "'{entry.name}' already has '{label.text}'")
  }

  entry.settings[label] = value
}

// The settings below a commented-out question may be its own, and mustn't go to the one above it.
fn Outline.add_comment(edit self, line: Str, line_number: Size) {
  (_, comment) = unicode.split_prefix_where(line, c => c == '#' or c.is_space())
  (label, some(_)) = comment.cut(':') else return
  name = question_name(unicode.words(label)) else return
  if name_fault(name) is not none { return }

  edit entry = @entries.last() else return
  if entry.commented_out is none and unicode.name_key(name) != unicode.name_key(entry.name) {
    entry.commented_out = Source { line: line_number, text: name }
  }
}

fn Outline.expect_at_top(self, label: Label, value: Source, is_repeat: Bool) {
  if is_repeat or not @entries.is_empty() {
    fail mistake(value, "'{label.text}' can only come once, above the first question")
  }
}
