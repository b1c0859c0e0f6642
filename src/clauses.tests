import random
import ./ballot { Question }

fn statement(text: Str) -> Statement {
  names = Names.new([
    Question { name: "a" },
    Question { name: "b" },
    Question { name: "Größe", options: ["low", "mid", "high"] },
  ])

  read_statement(names, Source { line: 7, text })
}

fn refusal(text: Str) -> Text {
  _ = statement(text) catch e {
    expect e.line == 7
    return e.message
  }

  "accepted"
}

fn chosen(question: Size, option: Size) -> Formula { :chosen(Choice { question, option }) }

test "a bare name means yes, and case doesn't matter" {
  read_back = statement("A Requires gRÖße IS NOT High")
  expect read_back.left == chosen(0, 0) and read_back.relation == :requires
  expect read_back.right == :other_than(Choice { question: 2, option: 2 })
}

test "parentheses group terms" {
  read_back = statement("a is no or(b and größe is mid)excludes (a and b)")
  expect read_back.left == :any_of([chosen(0, 1), :all_of([chosen(1, 0), chosen(2, 1)])])
  expect read_back.relation == :excludes
    and read_back.right == :all_of([chosen(0, 0), chosen(1, 0)])
}

test "wording that could be read in two ways is refused" {
  expect refusal("a and b or a requires b").starts_with("'and' and 'or' are mixed")
  expect refusal("a excludes b and größe is low").starts_with("'and' is unclear after 'excludes'")
  expect refusal("a and b excludes größe is low") == "accepted"
}

test "mistakes are explained" {
  expect refusal("a requires c") == "there's no question named 'c'"
  expect refusal("a requires b is maybe") == "'b' has no option 'maybe'"
  expect refusal("a requires größe") == "'größe' has no option 'yes', so write 'größe is OPTION'"
  expect refusal("a needs b") == "expected 'requires' or 'excludes', but found 'needs'"
  expect refusal("a requires") == "expected a question's name, but found the end of the line"
  expect refusal("a requires not b") == "expected a question's name, but found 'not'"
  expect refusal("(a requires b") == "expected ')', but found 'requires'"
  expect refusal("a requires b b") == "expected the end of the line, but found 'b'"
  expect refusal("(".repeat(5000)) == "the parentheses are nested too deeply"
}

// A formula on the question Größe and the yes-or-no questions, with how a draft would word it.
fn drawn_formula(edit rng: random.Rng, depth: Int) -> (Formula, Text) {
  if depth == 0 or rng.chance(0.3) {
    option = rng.below(3)
    word = ["low", "mid", "high"][option]
    return match rng.below(4) {
      0 => (chosen(0, 0), "a")
      1 => (chosen(1, 1), "b is no")
      2 => (chosen(2, option), "größe is {word}")
      else => (:other_than(Choice { question: 2, option }), "größe is not {word}")
    }
  }

  var parts = List<Formula>(), words = List<Text>()
  for _ in 0..rng.between(2, 4) {
    (inner, wording) = drawn_formula(edit rng, depth - 1)
    if wording == "b is no" and words.last() == "a" { words[words.size - 1] = "a is yes" }
    parts.push(inner)
    words.push(wording)
  }

  if rng.chance(0.5) {
    (:all_of(parts), "({words.join(" and ")})")
  } else {
    (:any_of(parts), "({words.join(" or ")})")
  }
}

test "a nested statement reads back as it was meant" (seed: Int, relation: ballot.Relation) {
  var rng = random.new(seed)
  (left, left_words) = drawn_formula(edit rng, 3)
  (right, right_words) = drawn_formula(edit rng, 3)
  read_back = statement("{left_words} {relation.name} {right_words}")
  expect read_back.left == left and read_back.relation == relation and read_back.right == right
}

// Each option of funding is also the name of a yes-or-no question.
fn condition_among_namesakes(text: Str) -> Formula? {
  options: List<Text> = ["levy", "charge", "Grant"]
  questions = [Question { name: "funding", options }] + options.map(name => Question { name })
  names = Names.new(questions + [Question { name: "buses" }])
  some(read_condition(names, Source { line: 1, text })) catch _ { none }
}

test "a list of options is read as those options or refused, whatever the questions are named" {
  verb = each("is", "is not")
  joiner = each("or", "AND")
  listed = each("levy", "Charge", "grant")
  (before, after) = each(("", ""), ("buses {joiner} ", " {joiner} buses"), ("(", ") or buses"))
  start = "{before}funding {verb} charge {joiner}"

  meant = condition_among_namesakes("{start} funding {verb} {listed}{after}")
  short = condition_among_namesakes("{start} {listed}{after}")
  expect meant is not none and (short is none or short == meant)

  // The question of that name can still be meant, and any other needs no 'is yes'.
  expect condition_among_namesakes("{start} {listed} is yes{after}") is not none
  expect condition_among_namesakes("{start} buses{after}") is not none
}

// What the words mean in a condition and on each side of a statement, or none where they're
// refused. Each question has the option yes.
fn readings(words: Str) -> List<Formula?> {
  names = Names.new([
    Question { name: "levy" },
    Question { name: "fares", options: ["Yes", "free"] },
    Question { name: "parking", options: ["No", "free", "yes"] },
  ])

  source = Source { line: 1, text: words }
  on_left = Source { line: 1, text: "{words} excludes levy" }
  on_right = Source { line: 1, text: "levy requires {words}" }
  [
    some(read_condition(names, source)) catch _ { none },
    some(read_statement(names, on_left).left) catch _ { none },
    some(read_statement(names, on_right).right) catch _ { none },
  ]
}

test "a name alone is refused if the next 'is' could give it another meaning, and else means yes" {
  name = each("levy", "Fares", "parking")
  joiner = each("or", "AND")
  next = each("levy", "fares", "parking")
  ending = "{each("is", "IS NOT")} {each("YES", "no", "free")}"
  (before, after) = each(("", ""), ("levy is no {joiner} ", " {joiner} levy"), ("levy and (", ")"))
  rest = "{joiner} {next} {ending}{after}"

  as_yes = readings("{before}{name} is yes {rest}")
  as_shared = readings("{before}{name} {ending} {rest}")
  is_unclear = as_shared[0] is not none and as_shared != as_yes
  expect readings("{before}{name} {rest}").all(reading => {
    reading == if is_unclear { none } else { as_yes[0] }
  })

  // Parentheses keep the 'is' away from the name.
  expect readings("{before}({name}) {rest}") == as_yes
  expect readings("{before}{name} {joiner} ({next} {ending}){after}") == as_yes
}

test "only the name that's directly before the comparison can be unclear" {
  expect readings("fares or levy or parking is no") == [none, none, none]
  expect readings("levy or fares or parking is no").all(reading => reading is not none)
  expect refusal("a requires b is no") == "accepted"
  expect refusal("a requires a or b is not yes")
    == "'a' is unclear before 'or b is not yes', so write 'a is not yes' or 'a is yes'"
}

test "of several faults in one statement, just one is reported" {
  expect refusal("a or b is no and c requires b").starts_with("'a' is unclear before")
  expect refusal("b is no or a and b is no requires c").starts_with("'and' and 'or' are mixed")
  expect refusal("a excludes a and b b").starts_with("expected the end of the line")
  expect refusal("a or größe is low or mid and b requires b").starts_with("'mid' is an option")

  // Here the name before the comparison is unclear too.
  expect refusal("a or b is no or yes requires b").starts_with("'yes' is an option")
}
