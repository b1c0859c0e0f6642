// Reads the text of conditions and statements, such as "free_buses requires levy is not low".
import unicode
import ./ballot { Source, Statement }
import ./formula { Choice, Formula }
import ./mistakes { Mistake, mistake }
import ./names { Names, is_keyword }

pub fn read_condition(names: Names, source: Source) -> Formula {
  var reader = Reader.new(names, source)
  condition = reader.side()
  reader.expect_end()
  condition
}

pub fn read_statement(names: Names, source: Source) -> Statement {
  var reader = Reader.new(names, source)
  left = reader.side()
  is_exclusion = reader.eat("excludes")
  if not is_exclusion and not reader.eat("requires") {
    fail reader.unexpected("'requires' or 'excludes'")
  }

  right = reader.side()
  reader.expect_end()

  // In English, "a excludes b and c" usually means each of them, but the formula means the pair.
  if is_exclusion and reader.outer_joiner == "and" {
    fail mistake(
      source,
      "'and' is unclear after 'excludes': use 'or' to exclude each, or parentheses to exclude only the combination",
    )
  }

  Statement { left, relation: if is_exclusion { :excludes } else { :requires }, right, source }
}

type Reader {
  names: read Names,
  source: read Source,
  words: List<Text>,
  at: Size = 0,
  outer_joiner: Text = "",  // The 'and' or 'or' outside any parentheses in the last side read.
}

fn Reader.new(names: Names, source: Source) -> Reader {
  spaced = source.text.replace("(", " ( ").replace(")", " ) ")
  Reader { names, source, words: unicode.words(spaced).map(word => copy word) }
}

fn Reader.is_ahead(self, distance: Size, keyword: Str) -> Bool {
  @words.get(@at + distance) is some(word) and word.lower_ascii() == keyword
}

fn Reader.eat(edit self, keyword: Str) -> Bool {
  is_next = @is_ahead(0, keyword)
  if is_next { @at += 1 }
  is_next
}

fn Reader.unexpected(self, wanted: Str) -> Mistake {
  found = if @words.get(@at) is some(word) { "'{word}'" } else { "the end of the line" }
  mistake(@source, "expected {wanted}, but found {found}")
}

fn Reader.expect_end(self) {
  if @at < @words.size { fail @unexpected("the end of the line") }
}

fn Reader.name(edit self, wanted: Str) -> Text {
  word = @words.get(@at) else fail @unexpected(wanted)
  if word == "(" or word == ")" or is_keyword(word) { fail @unexpected(wanted) }
  @at += 1
  word
}

// Reads a whole condition, or one side of a statement.
fn Reader.side(edit self) -> Formula {
  (side, joiner) = @series() catch TooDeep(_) {
    fail mistake(@source, "the parentheses are nested too deeply")
  }

  @outer_joiner = joiner
  side
}

// Reads terms that are joined by one of 'and' and 'or', and returns that word too.
fn Reader.series(edit self) -> (Formula, Text) {
  max_depth 200

  var terms: List<Formula> = [], joiner = "", lone_name: Size? = none
  loop {
    start = @at
    if @eat("(") {
      terms.push(@series().0)
      if not @eat(")") { fail @unexpected("')'") }
    } else {
      terms.push(@comparison())
      if lone_name is some(at) { @refuse_shared_option(@words[at..@at]) }
    }

    lone_name = if @at == start + 1 { start } else { none }
    next = if @eat("and") { "and" } else if @eat("or") { "or" } else { break }
    if joiner != "" and joiner != next {
      fail mistake(@source, "'and' and 'or' are mixed: add parentheses to say which comes first")
    }

    joiner = next
  }

  if terms is [only] { return (only, joiner) }
  (if joiner == "and" { :all_of(terms) } else { :any_of(terms) }, joiner)
}

// Reads "QUESTION is OPTION", "QUESTION is not OPTION", or "QUESTION", which means "is yes".
fn Reader.comparison(edit self) -> Formula {
  name = @name("a question's name")
  question = @names.question(name) else fail mistake(@source, "there's no question named '{name}'")

  has_option = @eat("is")
  is_negated = has_option and @eat("not")
  option_name = if has_option { @name("an option") } else { "yes" }
  option = @names.option(question, option_name) else {
    hint = if has_option { "" } else { ", so write '{name} is OPTION'" }
    fail mistake(@source, "'{name}' has no option '{option_name}'{hint}")
  }

  // In "funding is levy or charge", charge mustn't be taken for a question of that name.
  if has_option and @joined_name() is some(next) and @names.option(question, next) is not none {
    verb = if is_negated { "is not" } else { "is" }
    fail mistake(
      @source,
      "'{next}' is an option of '{name}', so write '{name} {verb} {next}', or '{next} is yes' if you mean a question",
    )
  }

  choice = Choice { question, option }
  if is_negated { :other_than(choice) } else { :chosen(choice) }
}

// In "levy or charge is no", the levy may be meant as no too. The words are a name that stands
// alone, an 'and' or an 'or', and a comparison.
fn Reader.refuse_shared_option(self, words: [Text]) {
  [name, _, _, _, .., option] = words else return
  ending = words[3..].join(" ")
  question = @names.question(name) else panic("the name was read")
  if unicode.name_key(ending) != "is yes" and @names.option(question, option) is not none {
    fail mistake(
      @source,
      "'{name}' is unclear before '{words[1..].join(" ")}', so write '{name} {ending}' or '{name} is yes'",
    )
  }
}

// Looks ahead for 'and' or 'or', and returns the word after it, unless that has an 'is' of its own.
fn Reader.joined_name(self) -> Text? {
  if not @is_ahead(0, "and") and not @is_ahead(0, "or") { return none }
  if @is_ahead(2, "is") { none } else { @words.get(@at + 1) }
}
