// Reads a draft ballot's file, whose format README.md describes.
import ./ballot { Ballot }
import ./clauses { read_condition, read_statement }
import ./names { Names }
import ./outline { read_outline }
import ./questions { read_questions }

// Conditions and statements are read last, since they may name a question that comes below them.
// Each stage goes through the whole draft, so the mistake that's reported may not be the topmost.
pub fn read_ballot(text: Str) -> Ballot {
  outline = read_outline(text)
  var questions = read_questions(outline)
  names = Names.new(questions)
  for edit question in questions {
    if question.condition_source is some(source) {
      question.condition = read_condition(names, source)
    }
  }

  statements = outline.statements.map(source => read_statement(names, source))
  Ballot { questions, statements, abstentions: outline.abstentions }
}
