import random
import ./formula { Choice }

const whole_draft = """
  # A comment.
  default threshold: at least 60%
  statement: fares is free requires levy

  question levy: Should we raise levy #2: parking?
  Question fares: What should a ride cost?
    options: flat, zoned, free
    Threshold: more than 2/3
    otherwise: Flat
    ask  if: levy is not no
  """

fn refusal(text: Str) -> Text {
  _ = read_ballot(text) catch e { return "{e.line}: {e.message}" }
  "accepted"
}

test "every part of a draft is read" {
  read_back = read_ballot(whole_draft)
  [levy, fares] = read_back.questions else panic("two questions")
  expect levy.wording == "Should we raise levy #2: parking?"
  expect levy.options == ["yes", "no"] and levy.fallback == 1
  expect levy.threshold
    == :share(ballot.Share { numerator: 60, denominator: 100, is_strict: false }, :all_voters)
  expect fares.options == ["flat", "zoned", "free"] and fares.fallback == 0
  expect fares.threshold
    == :share(ballot.Share { numerator: 2, denominator: 3, is_strict: true }, :all_voters)
  expect fares.condition == :other_than(Choice { question: 0, option: 1 })
  expect read_back.statements.map(statement => statement.source)
    == [Source { line: 3, text: "fares is free requires levy" }]
}

test "a file that was saved on Windows reads the same" {
  expect read_ballot("\u{FEFF}" + whole_draft.replace("\n", "\r\n")) == read_ballot(whole_draft)
}

const line_endings: List<Text> = ["\n", "\r\n", "\r"]

// The rest of what Unicode counts as a line break.
const other_breaks: List<Text> = ["\u{B}", "\u{C}", "\u{85}", "\u{2028}", "\u{2029}"]

test "whatever breaks its lines, a draft is read in full or refused" (seed: Int) {
  var rng = random.new(seed), text = "", is_ordinary = true
  lines = whole_draft.lines().filter(line => not line.is_empty())
  for line in lines {
    breaks = if rng.chance(0.1) { other_breaks } else { line_endings }
    text.add(line + breaks[rng.below(breaks.size)])
    if breaks == other_breaks { is_ordinary = false }
  }

  if is_ordinary or refusal(text) == "accepted" {
    expect read_ballot(text) == read_ballot(lines.join("\n"))
  }
}

test "a break at either end of a line, as between pages, changes nothing" {
  mark = other_breaks[each(0..other_breaks.size)]
  expect read_ballot(whole_draft.replace("\n", "{mark}\n{mark}")) == read_ballot(whole_draft)
}

test "only a yes-or-no question has a fallback unasked" {
  expect read_ballot("question a:\noptions: No, Yes").questions[0].fallback == 0
  options = each("for, against", "yes, no, later")
  expect read_ballot("question a:\noptions: {options}").questions[0].fallback is none
}

test "a motion may have a low threshold, and its most votes are a majority" {
  expect refusal("question a:\nthreshold: at least 1/3") == "accepted"
  expect read_ballot("question a:\nthreshold: most votes").questions[0].threshold == ballot.majority
}

test "mistakes are refused with their line" {
  expect refusal("\nhello").starts_with("2: expected a label and a colon")
  expect refusal("ask: a") == "1: there's no label 'ask'"
  expect refusal("ask if: a") == "1: 'ask if' has to come below a question"
  expect refusal("question: Why?") == "1: a name is missing"
  expect refusal("question a b:") == "1: 'a b' has to be one word, with none of ( ) , :"
  expect refusal("question Or:") == "1: 'Or' has a meaning in statements, so it can't be a name"
  expect refusal("question a:\nquestion A:") == "2: there's already a question named 'A'"
  expect refusal("question a:\nask if: a\nask if: a") == "3: 'a' already has 'ask if'"
  expect refusal("question a:\nask if: b") == "2: there's no question named 'b'"
  expect refusal("question a:\noptions: x").starts_with("2: a question needs two options")
  expect refusal("question a:\noptions: x, X") == "2: 'X' is listed twice"
  expect refusal("question a:\noptions: x,, y") == "2: a name is missing"
  expect refusal("question a:\notherwise: x") == "2: 'x' isn't one of the question's options"
  expect refusal("default threshold: lots").starts_with("1: expected a threshold")
  expect refusal("question a:\ndefault threshold: most votes")
    .starts_with("2: 'default threshold' can only")
  expect refusal("default threshold: at least 1/2\nquestion a:\noptions: x, y")
    == "1: two options of 'a' could both get at least 1/2 of the votes"
  expect refusal("question a:\noptions: x, y, z\notherwise: z\nthreshold: most votes")
    == "4: 'most votes' can't go with the 'otherwise' of 'a'"
}

test "a damaged draft is read or refused, with no panic" (position: u16, new_byte: u8?) {
  var damaged = copy whole_draft.bytes
  at = Int(position) % damaged.size
  if new_byte is some(byte) { damaged[at] = byte } else { damaged.truncate(at) }
  _ = refusal(damaged.utf8_lossy())
}
