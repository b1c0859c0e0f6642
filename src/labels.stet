// The labels that begin a draft's lines. Lines, comments and wordings are all read by this module,
// so a label that's added to the table is refused in a wording too.
import unicode
import ./names { name_fault }

// Every label but `question NAME`. One that ends with another comes first, so that it's the one
// that's found in a wording.
pub table Label     | text: Str {
  statement         | "statement"
  abstentions       | "abstentions"
  default_threshold | "default threshold"
  default_quorum    | "default quorum"
  options           | "options"
  threshold         | "threshold"
  quorum            | "quorum"
  otherwise         | "otherwise"
  condition         | "ask if"
}

const question_word = "question"

// The words as the table would have them.
pub fn spelling_of(words: [Str]) -> Text { words.join(" ").lower_ascii() }

pub fn Label.spelled(spelling: Str) -> Label? {
  Label.all.first_where(label => label.text == spelling)
}

// The NAME, if the words are `question NAME`. It may not be one that a question could have.
pub fn question_name(words: [Str]) -> Text? {
  (before, name) = try split_at_question(words)
  if before.is_empty() { name } else { none }
}

// Finds `question NAME`, even if something runs into it, as in "Why?question levy". Returns what
// does, and the NAME.
fn split_at_question(words: [Str]) -> (Str, Text)? {
  first = try words.first()
  if not first.last_bytes(question_word.size).equals_no_case_ascii(question_word) { return none }
  (first[..first.size - question_word.size], words[1..].join(" "))
}

// The first label that's in the text with its colon.
pub fn label_within(text: Str) -> Text? {
  (before_last_colon, some(_)) = text.cut_last(':') else return none
  for before_colon in before_last_colon.split(':') {
    if final_label(unicode.words(before_colon)) is some(label) { return label }
  }

  none
}

// The label that the words end with, unless it's just the end of a longer word.
fn final_label(words: [Str]) -> Text? {
  spelling = spelling_of(words)
  for label in Label.all {
    if spelling.strip_suffix(label.text) is some(before) and not ends_in_word(before) {
      return label.text
    }
  }

  (before, name) = try split_at_question(words.last_items(2))
  if ends_in_word(before) or name_fault(name) is not none { return none }
  "{question_word} {name}"
}

// Whether the text ends with a letter or a digit, apart from any accents or underscores after it.
fn ends_in_word(text: Str) -> Bool {
  last = text.char_list()
    .last_where(c => c != '_' and unicode.category(c) is not :nonspacing_mark | :spacing_mark)
  last is some(c) and (unicode.is_letter(c) or unicode.is_digit(c))
}
