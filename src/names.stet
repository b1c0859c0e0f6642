// The names of questions and options: which words can be one, and what each one stands for.
import unicode
import ./ballot { Question, Source }
import ./mistakes { mistake }

const keywords: List<Text> = ["and", "or", "is", "not", "requires", "excludes"]

pub fn is_keyword(word: Str) -> Bool { keywords.any(keyword => word.equals_no_case_ascii(keyword)) }

// Why this can't be the name of a question or an option, or none if it can.
pub fn name_fault(name: Str) -> Text? {
  if name.is_empty() { return "a name is missing" }
  if name.char_list().any(c => c.is_space() or c is '(' | ')' | ',' | ':') {
    return "'{name}' has to be one word, with none of ( ) , :"
  }

  if is_keyword(name) {
    return "'{name}' has a meaning in statements, so it can't be a name"
  }

  none
}

pub fn checked_name(name: Str, source: Source) -> Text {
  if name_fault(name) is some(message) { fail mistake(source, message) }
  name
}

// The positions of the questions and of each one's options, by their `unicode.name_key`.
pub type Names { questions: Map<Text, Size>, options: List<Map<Text, Size>> }

pub fn Names.new(questions: [Question]) -> Names {
  Names {
    questions: positions_by_key(questions.map(question => question.name)),
    options: questions.map(question => positions_by_key(question.options)),
  }
}

fn positions_by_key(names: [Text]) -> Map<Text, Size> {
  var positions = Map<Text, Size>()
  for at, name in names { positions[unicode.name_key(name)] = at }
  positions
}

pub fn Names.question(self, name: Str) -> Size? { @questions.get(unicode.name_key(name)) }

pub fn Names.option(self, question: Size, name: Str) -> Size? {
  @options[question].get(unicode.name_key(name))
}
