// Reads the text of conditions and statements, such as "free_buses requires levy is not low".
//
//     condition  = side
//     statement  = side ("requires" | "excludes") side
//     side       = term {"and" term} | term {"or" term}
//     term       = "(" side ")" | comparison
//     comparison = QUESTION ["is" ["not"] OPTION]
//
// Some wording fits this grammar, but could be meant in another way. The rules at the end of this
// file refuse it. Only one mistake is reported, so the order in which they're asked matters.
import unicode
import ./ballot { Relation, Source, Statement }
import ./formula { Choice, Formula }
import ./mistakes { Mistake, mistake }
import ./names { Names, is_keyword }

// The words are as they were typed. A name alone has no verb, and its option is "yes".
type Comparison { name: Str, verb: [Str], option_name: Str, choice: Choice, is_negated: Bool }

fn Comparison.is_name_alone(self) -> Bool { @verb.is_empty() }

fn Comparison.formula(self) -> Formula {
  if @is_negated { :other_than(@choice) } else { :chosen(@choice) }
}

// The joiner is the 'and' or 'or' between the terms, as it was last typed. One term has none.
type Side { terms: List<Formula>, joiner: Str? }

fn Side.is_joined_by_and(self) -> Bool {
  @joiner is some(word) and word.equals_no_case_ascii("and")
}

fn Side.formula(take self) -> Formula {
  if @terms is [only] { return only }
  if @is_joined_by_and() { :all_of(@terms) } else { :any_of(@terms) }
}

pub fn read_condition(names: Names, source: Source) -> Formula {
  spaced = with_spaced_parentheses(source.text)
  words = unicode.words(spaced)
  var reader = Reader { names, source, rest: words }
  condition = reader.outer_side()
  reader.expect_end()
  condition.formula()
}

pub fn read_statement(names: Names, source: Source) -> Statement {
  spaced = with_spaced_parentheses(source.text)
  words = unicode.words(spaced)
  var reader = Reader { names, source, rest: words }
  left = reader.outer_side()
  relation = reader.relation()
  right = reader.outer_side()
  reader.expect_end()
  reader.refuse(excluded_pair(relation, right))
  Statement { left: left.formula(), relation, right: right.formula(), source }
}

fn with_spaced_parentheses(text: Str) -> Text { text.replace("(", " ( ").replace(")", " ) ") }

// `rest` is the words that haven't been read yet.
type Reader { names: read Names, source: read Source, rest: [Str] }

fn Reader.outer_side(edit self) -> Side {
  @side() catch TooDeep(_) {
    fail mistake(@source, "the parentheses are nested too deeply")
  }
}

fn Reader.side(edit self) -> Side {
  max_depth 200

  var side = Side { terms: [], joiner: none }, previous: Comparison? = none
  loop {
    if @eat("(") {
      side.terms.push(@side().formula())
      if not @eat(")") { fail @unexpected("')'") }
      previous = none
    } else {
      comparison = @comparison()
      @refuse(listed_option(@names, comparison, @rest))
      @refuse(shared_option(@names, previous, side.joiner, comparison))
      side.terms.push(comparison.formula())
      previous = comparison
    }

    joiner = @joiner() else return side
    @refuse(mixed_joiners(side.joiner, joiner))
    side.joiner = joiner
  }
}

fn Reader.comparison(edit self) -> Comparison {
  name = @name("a question's name")
  question = @names.question(name) else fail mistake(@source, "there's no question named '{name}'")

  after_name = @rest
  has_option = @eat("is")
  is_negated = has_option and @eat("not")
  verb = after_name[..after_name.size - @rest.size]
  option_name = if has_option { @name("an option") } else { "yes" }
  option = @names.option(question, option_name) else {
    hint = if has_option { "" } else { ", so write '{name} is OPTION'" }
    fail mistake(@source, "'{name}' has no option '{option_name}'{hint}")
  }

  Comparison { name, verb, option_name, choice: Choice { question, option }, is_negated }
}

fn Reader.relation(edit self) -> Relation {
  if @eat("requires") { return :requires }
  if @eat("excludes") { return :excludes }
  fail @unexpected("'requires' or 'excludes'")
}

fn Reader.joiner(edit self) -> Str? {
  word = try @rest.first()
  if not is_joiner(word) { return none }
  @rest = @rest[1..]
  word
}

fn is_joiner(word: Str) -> Bool {
  word.equals_no_case_ascii("and") or word.equals_no_case_ascii("or")
}

fn Reader.name(edit self, wanted: Str) -> Str {
  word = @rest.first() else fail @unexpected(wanted)
  if word == "(" or word == ")" or is_keyword(word) { fail @unexpected(wanted) }
  @rest = @rest[1..]
  word
}

fn Reader.eat(edit self, keyword: Str) -> Bool {
  is_next = @rest.first() is some(word) and word.equals_no_case_ascii(keyword)
  if is_next { @rest = @rest[1..] }
  is_next
}

fn Reader.expect_end(self) {
  if not @rest.is_empty() { fail @unexpected("the end of the line") }
}

fn Reader.unexpected(self, wanted: Str) -> Mistake {
  found = if @rest.first() is some(word) { "'{word}'" } else { "the end of the line" }
  mistake(@source, "expected {wanted}, but found {found}")
}

fn Reader.refuse(self, objection: Text?) {
  if objection is some(message) { fail mistake(@source, message) }
}

// Each rule below returns why some wording is unclear, or none if it isn't.

// In "a and b or c", either could come first.
fn mixed_joiners(earlier: Str?, joiner: Str) -> Text? {
  if joiner.equals_no_case_ascii(try earlier) { return none }
  "'and' and 'or' are mixed: add parentheses to say which comes first"
}

// In English, "a excludes b and c" usually means each of them, but the formula means the pair.
fn excluded_pair(relation: Relation, right: Side) -> Text? {
  if relation is not :excludes or not right.is_joined_by_and() { return none }
  "'and' is unclear after 'excludes': use 'or' to exclude each, or parentheses to exclude only the combination"
}

// In "funding is levy or charge", charge may be meant as a second option. This goes by the words
// that follow the comparison, since charge needn't be a question, and then couldn't be read as one.
fn listed_option(names: Names, comparison: Comparison, following: [Str]) -> Text? {
  [joiner, next, ..] = following else return none
  has_own_verb = following.get(2) is some(word) and word.equals_no_case_ascii("is")
  if comparison.is_name_alone() or not is_joiner(joiner) or has_own_verb { return none }
  if names.option(comparison.choice.question, next) is none { return none }

  name = comparison.name
  verb = if comparison.is_negated { "is not" } else { "is" }
  "'{next}' is an option of '{name}', so write '{name} {verb} {next}', or '{next} is yes' if you mean a question"
}

// In "levy or charge is no", the levy may be meant as no too.
fn shared_option(names: Names, previous: Comparison?, joiner: Str?, next: Comparison) -> Text? {
  first = try previous
  if not first.is_name_alone() or next.is_name_alone() { return none }

  // Before "is yes", both readings are the same.
  option = try names.option(first.choice.question, next.option_name)
  if option == first.choice.option and not next.is_negated { return none }

  ending = "{next.verb.join(" ")} {next.option_name}"
  "'{first.name}' is unclear before '{try joiner} {next.name} {ending}', so write '{first.name} {ending}' or '{first.name} is yes'"
}
