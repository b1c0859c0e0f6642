import random
import unicode
import ./ballot { Abstentions, Source }
import ./formula { Choice }

const whole_draft = """
  # A comment.
  default threshold: at least 60%
  statement: fares is free requires levy

  question levy: Should we raise levy #2: parking?
  Question fares: What should a ride cost?
    options: flat, zoned, free
    Threshold: more than 2/3
    otherwise: Flat
    ask  if: levy is not no
  """

fn refusal(text: Str) -> Text {
  _ = read_ballot(text) catch e { return "{e.line}: {e.message}" }
  "accepted"
}

test "every part of a draft is read" {
  read_back = read_ballot(whole_draft)
  [levy, fares] = read_back.questions else panic("two questions")
  expect levy.wording == "Should we raise levy #2: parking?"
  expect levy.options == ["yes", "no"] and levy.fallback == 1
  expect levy.threshold
    == :share(ballot.Share { numerator: 60, denominator: 100, is_strict: false }, :all_voters)
  expect fares.options == ["flat", "zoned", "free"] and fares.fallback == 0
  expect fares.threshold
    == :share(ballot.Share { numerator: 2, denominator: 3, is_strict: true }, :all_voters)
  expect fares.condition == :other_than(Choice { question: 0, option: 1 })
  expect read_back.statements.map(statement => statement.source)
    == [Source { line: 3, text: "fares is free requires levy" }]
}

test "a file that was saved on Windows reads the same" {
  expect read_ballot("\u{FEFF}" + whole_draft.replace("\n", "\r\n")) == read_ballot(whole_draft)
}

const line_endings: List<Text> = ["\n", "\r\n", "\r"]

// The rest of what Unicode counts as a line break.
const other_breaks: List<Text> = ["\u{B}", "\u{C}", "\u{85}", "\u{2028}", "\u{2029}"]

test "whatever breaks its lines, a draft is read in full or refused" (seed: Int) {
  var rng = random.new(seed), text = "", is_ordinary = true
  lines = whole_draft.lines().filter(line => not line.is_empty())
  for line in lines {
    breaks = if rng.chance(0.1) { other_breaks } else { line_endings }
    text.add(line + breaks[rng.below(breaks.size)])
    if breaks == other_breaks { is_ordinary = false }
  }

  if is_ordinary or refusal(text) == "accepted" {
    expect read_ballot(text) == read_ballot(lines.join("\n"))
  }
}

test "a break at either end of a line, as between pages, changes nothing" {
  mark = other_breaks[each(0..other_breaks.size)]
  expect read_ballot(whole_draft.replace("\n", "{mark}\n{mark}")) == read_ballot(whole_draft)
}

test "only a yes-or-no question has a fallback unasked" {
  expect read_ballot("question a:\noptions: No, Yes").questions[0].fallback == 0
  options = each("for, against", "yes, no, later")
  expect read_ballot("question a:\noptions: {options}").questions[0].fallback is none
}

test "a motion may have a low threshold, and its most votes are a majority of those cast" {
  expect refusal("question a:\nthreshold: at least 1/3") == "accepted"
  expect read_ballot("question a:\nthreshold: most votes").questions[0].threshold
    == :share(ballot.over_half, :votes_cast)
}

test "mistakes are refused with their line" {
  expect refusal("\nhello").starts_with("2: expected a label and a colon")
  expect refusal("ask: a") == "1: there's no label 'ask'"
  expect refusal("ask if: a") == "1: 'ask if' has to come below a question"
  expect refusal("question: Why?") == "1: a name is missing"
  expect refusal("question a b:") == "1: 'a b' has to be one word, with none of ( ) , :"
  expect refusal("question Or:") == "1: 'Or' has a meaning in statements, so it can't be a name"
  expect refusal("question a:\nquestion A:") == "2: there's already a question named 'A'"
  expect refusal("question a:\nask if: a\nask if: a") == "3: 'a' already has 'ask if'"
  expect refusal("question a:\nask if: b") == "2: there's no question named 'b'"
  expect refusal("question a:\noptions: x").starts_with("2: a question needs two options")
  expect refusal("question a:\noptions: x, X") == "2: 'X' is listed twice"
  expect refusal("question a:\noptions: x,, y") == "2: a name is missing"
  expect refusal("question a:\notherwise: x") == "2: 'x' isn't one of the question's options"
  expect refusal("default threshold: lots").starts_with("1: expected a threshold")
  expect refusal("question a:\ndefault threshold: most votes")
    .starts_with("2: 'default threshold' can only")
  expect refusal("default threshold: at least 1/2\nquestion a:\noptions: x, y")
    == "1: two options of 'a' could both get at least 1/2 of the votes"
  expect refusal("question a:\noptions: x, y, z\notherwise: z\nthreshold: most votes")
    == "4: 'most votes' can't go with the 'otherwise' of 'a'"
}

test "of several mistakes, the one from the earliest stage of reading is reported" {
  // Each wrong line comes with a right one, in the order in which they're reported.
  mends: List<(Text, Text)> = [
    ("default threshold: lots", "default threshold: at least 2/3"),
    ("treshold: most votes", "# No label"),
    ("question c: Why?\u{2028}More", "question c:"),
    ("options: yes", "options: yes, no"),
    ("otherwise: maybe", "otherwise: no"),
    ("quorum: some", "# No quorum"),
    ("threshold: some", "# No threshold"),
    ("default quorum: at least 1/2", "# No default"),
    ("threshold: at least 60% of votes cast", "threshold: most votes"),
    ("quorum: at least 3/4", "# No quorum"),
    ("ask if: d", "ask if: b"),
    ("statement: a requires d", "statement: a requires b"),
  ]

  var lines: List<Text> = [
    "statement: a requires d",
    "default quorum: at least 1/2",
    "default threshold: lots",
    "question a:",
    "ask if: d",
    "quorum: at least 3/4",
    "threshold: at least 60% of votes cast",
    "question b:",
    "threshold: some",
    "quorum: some",
    "otherwise: maybe",
    "options: yes",
    "treshold: most votes",
    "question c: Why?\u{2028}More",
  ]

  for (wrong, right) in mends {
    at = lines.find(wrong) else panic("the draft has each wrong line")
    expect refusal(lines.join("\n")).starts_with("{at + 1}: ")
    lines[at] = right
  }

  expect refusal(lines.join("\n")) == "accepted"
}

const abstaining_draft = """
  default quorum: at least 3/4
  default threshold: more than 1/2 of votes cast
  Abstentions: At most 12.5%
  question a:
  question b:
    threshold: more than 1/2
    quorum: More than 1/2
  """

test "abstentions, quorums and shares of votes cast are read" {
  read_back = read_ballot(abstaining_draft)
  expect read_back.abstentions
    == Abstentions { numerator: 125, denominator: 1000, text: "At most 12.5%" }

  [a, b] = read_back.questions else panic("two questions")
  expect a.threshold == :share(ballot.over_half, :votes_cast) and b.threshold == ballot.majority
  expect a.quorum?.share == ballot.Share { numerator: 3, denominator: 4, is_strict: false }
  expect b.quorum == ballot.Quorum { share: ballot.over_half, text: "More than 1/2" }
}

test "mistakes in abstentions and quorums are refused with their line" {
  top = "abstentions: at most 100%\n"
  expect refusal(top + "question a:\nquorum: at least 100%") == "accepted"
  expect refusal("abstentions: at most 101%") == "1: abstentions can't be more than 100%"
  expect refusal("abstentions: at most {each("0%", "some", "1/2 of votes cast")}")
    .starts_with("1: expected a share above zero")
  expect refusal("abstentions: {each("", "10%", "at least 10%")}")
    .starts_with("1: expected a limit")
  expect refusal(each(top, "question a:\n") + top)
    == "2: 'abstentions' can only come once, above the first question"
  expect refusal(
    each("default quorum: at least 1/2", "question a:") + "\ndefault quorum: at least 1/2"
  ) == "2: 'default quorum' can only come once, above the first question"
  expect refusal(top + "quorum: at least 1/2") == "2: 'quorum' has to come below a question"
  expect refusal(top + "default quorum: most votes").starts_with("2: expected a quorum")
  expect refusal(top + "default quorum: at least 1/2 of votes cast")
    .starts_with("2: a quorum is a share of all voters")
  expect refusal(top + "question a:\nquorum: more than 100%")
    == "3: not even a unanimous vote is more than 100%"
  expect refusal(top + "question a:\noptions: x, y\nthreshold: at least 1/2 of votes cast")
    == "4: two options of 'a' could both get at least 1/2 of votes cast"
}

test "a quorum or a share of votes cast needs abstentions, even as a default that nothing uses" {
  advice = "only matters if members abstain, so add a line like 'abstentions: at most 10%' above the first question"
  expect refusal("question a:\nquorum: at least 1/2") == "2: a quorum {advice}"
  expect refusal("default quorum: at least 1/2\nquestion a:") == "1: a quorum {advice}"
  expect refusal("question a:\nthreshold: at least 60% of votes cast")
    == "2: 'of votes cast' {advice}"
  expect refusal(
    "default threshold: at least 60% of votes cast\nquestion a:\nthreshold: most votes"
  ) == "1: 'of votes cast' {advice}"
}

test "a damaged draft is read or refused, with no panic" (position: u16, new_byte: u8?) {
  var damaged = copy each(whole_draft, abstaining_draft).bytes
  at = Int(position) % damaged.size
  if new_byte is some(byte) { damaged[at] = byte } else { damaged.truncate(at) }
  _ = refusal(damaged.utf8_lossy())
}

// The same label, in any letter case and with any spacing.
fn retyped(edit rng: random.Rng, label: Str) -> Text {
  var text = ""
  for c in "{label}{if rng.chance(0.3) { " " } else { "" }}".chars {
    if c == ' ' {
      text.add([" ", "  ", "\t", "\u{A0}"][rng.below(4)])
    } else {
      text.push_char(if rng.chance(0.3) { unicode.upper_char(c) } else { c })
    }
  }

  text
}

test "no line of any kind is lost by being typed after a wording" (seed: Int) {
  var rng = random.new(seed)
  start = each("", "Why? ", "Why?", "Phase 2: why\t", "(Why)", "Why-", "Why? _", "למה\u{A0}")
  for line in "{whole_draft}\n{abstaining_draft}\nquestion größe_2:".lines() {
    (label, some(value)) = line.trim().cut(':') else continue
    expect refusal("question x:\nquestion y:{start}{retyped(edit rng, label)}:{value}")
      .starts_with("2: the wording holds the label ")
  }
}

test "a refused wording names just one label, even if its words could be two" {
  start = "1: the wording holds the label"
  expect refusal("question a: Default Quorum: 1/2").starts_with("{start} 'default quorum:'")
  expect refusal("question a: question Quorum: Why?").starts_with("{start} 'quorum:'")
  expect refusal("question a: Why?QUESTION Levy: Why?").starts_with("{start} 'question Levy:'")
}

test "a wording with no label in it is kept, whatever its colons" {
  wording = each(
    "Phase two: raise the threshold?",
    "Raise the threshold",
    "The threshold, again: 2:1?",
    "Adoptions: which?",
    "Restatement: why?",
    "Take on the task if: asked?",
    "Subquestion a: why?",
    "The question: why?",
    "The question is: why?",
    "The question of fares: why?",
    "Question (a): why?",
    "See bus_options: and 2options:",
    "Préoptions: or pre\u{301}options:",
    "::",
  )

  expect read_ballot("question threshold: {wording}").questions[0].wording == wording
}

// Each of these can go with any of the others.
const settings: List<Text> = [
  "options: no, yes",
  "Threshold: at least 2/3",
  "quorum: at least 1/2",
  "otherwise: yes",
  "ask if: first",
]

// These can come between a question and its settings. NAME stands for its name.
const asides: List<Text> = [
  "",
  "statement: first requires first",
  "# Question NAME: An older wording?",
  "# threshold: at least 3/4",
  "# Question for the chair: why?",
  "# question: why?",
  "# Question is: why?",
  "# question other",
  "# questions other: why?",
  "# See question other: why?",
]

test "commenting out questions never gives their settings to another" (seed: Int) {
  // In `meant`, the settings of a commented-out question are left out.
  var rng = random.new(seed), first_stray: Int? = none
  var typed: List<Text> = ["abstentions: at most 10%", "question first:"], meant = copy typed
  var name = "first"
  for at in 0..4 {
    is_dropped = rng.chance(0.3)
    if not is_dropped { name = "é{at}" }
    mark = if is_dropped { ["#", "# ", "  #\t", "## ", "# # "][rng.below(5)] } else { "" }
    typed.push("{mark}{retyped(edit rng, "question é{at}")}: Why?")
    meant.push(if is_dropped { "" } else { typed[typed.size - 1] })

    for setting in rng.sample(settings, rng.below(4)) {
      aside = asides[rng.below(asides.size)].replace("NAME", unicode.upper(name))
      is_commented = is_dropped and rng.chance(0.6)
      typed.append([aside, if is_commented { "# {setting}" } else { setting }])
      meant.append([
        if aside.starts_with("#") { "" } else { aside },
        if is_dropped { "" } else { setting },
      ])
      if is_dropped and not is_commented { first_stray = first_stray else typed.size }
    }
  }

  if first_stray is some(line) {
    expect refusal(typed.join("\n")).starts_with("{line}: ")
  } else {
    expect read_ballot(typed.join("\n")) == read_ballot(meant.join("\n"))
  }
}

test "a commented-out question above the first one takes nothing from the lines below it" {
  expect refusal("# question a:\ndefault threshold: most votes\nquestion b:\notherwise: yes")
    == "accepted"
}

test "a list is read as the options that were meant, unless a comma could be part of a number" (
  seed: Int,
) {
  var rng = random.new(seed)
  sum = rng.between(1000, 9_999_999)
  decimal = "{rng.below(10)},{rng.below(10)}"
  meant = rng.sample<Text>(
    [
      "bus",
      "tram",
      "{sum}",
      "A{rng.below(10)}",
      "{rng.below(10)}%",
      "£{sum.with_commas()}",
      decimal,
    ],
    rng.between(2, 4),
  )

  var typed = copy meant[0], is_unclear = meant.any(option => option.has(','))
  for option in meant[1..] {
    comma = [",", ", ", " ,", " , "][rng.below(4)]
    if comma == "," and typed[typed.size - 1].is_digit() and option[0].is_digit() {
      is_unclear = true
    }

    typed.add(comma + option)
  }

  text = "question a:\noptions: {typed}"
  if is_unclear {
    expect refusal(text).starts_with("2: a comma between two digits")
  } else {
    expect read_ballot(text).questions[0].options == meant
  }
}

test "only the digits 0 to 9 make a comma unclear, and only in a list of options" {
  expect refusal("question a:\noptions: 1,2,3").starts_with("2: a comma between two digits")
  expect refusal("question a: 2,500?\noptions: {each("1, 2, 3", "bus,tram", "٢,٥")}") == "accepted"
}

// Each of these is refused.
const slips: List<Text> = [
  "question a: Why? ask if: a",
  "question a:\n# question b:\nthreshold: most votes",
  "question a:\nask if: a or a is no",
  "question a:\noptions: none, 2,500",
  "question a: Why?\u{2028}More",
]

test "marks of direction change nothing, wherever they are" (seed: Int) {
  var rng = random.new(seed)
  sound: List<Text> = [
    whole_draft,
    abstaining_draft,
    "\u{FEFF}" + whole_draft.replace("\n", "\r\n"),
  ]
  for text in sound + slips {
    var marked = ""
    for c in "{text}\n".chars {
      while rng.chance(0.3) {
        marked.add(["\u{200E}", "\u{200F}", "\u{61C}"][rng.below(3)])
      }

      marked.push_char(c)
    }

    expect refusal(marked) == refusal(text) and (refusal(text) == "accepted") == sound.has(text)
    if sound.has(text) { expect read_ballot(marked) == read_ballot(text) }
  }
}
