// Reads thresholds, quorums and the limit on abstentions, such as "more than 62.5% of votes cast",
// "at least 2/3" and "at most 10%". They all have the same kind of share.
import unicode
import ./ballot { Abstentions, Base, Quorum, Share, Source, Term, Threshold, can_pass_twice }
import ./mistakes { Mistake, mistake }

// A rule, and the line that states it.
pub data Stated<T> { rule: T, source: Source }

// What one question states, or what the draft gives as its defaults.
pub data VotingRules { threshold: Stated<Threshold>? = none, quorum: Stated<Quorum>? = none }

// If nobody may abstain, some rules do nothing, and a pass would mislead whoever wrote them.
pub fn VotingRules.mistake_without_abstentions(self) -> Mistake? {
  advice = "only matters if members abstain, so add a line like 'abstentions: at most 10%' above the first question"
  if @threshold is some(stated) and stated.rule is :share(_, :votes_cast) {
    return mistake(stated.source, "'of votes cast' {advice}")
  }

  @quorum.map(stated => mistake(stated.source, "a quorum {advice}"))
}

pub fn read_threshold(source: Source) -> Stated<Threshold> {
  phrase = phrase_of(source)
  if phrase == "most votes" { return Stated { rule: :most_votes, source } }

  base: Base = if phrase.ends_with(" of votes cast") { :votes_cast } else { :all_voters }
  share = read_share(phrase.trim_suffix(" of votes cast"), source) else fail mistake(
    source,
    "expected a threshold like 'more than 1/2', 'at least 60%' or 'most votes'",
  )

  Stated { rule: :share(share, base), source }
}

pub fn read_quorum(source: Source) -> Stated<Quorum> {
  phrase = phrase_of(source)
  if phrase.ends_with(" of votes cast") {
    fail mistake(source, "a quorum is a share of all voters, so it can't be 'of votes cast'")
  }

  share = read_share(phrase, source)
    else fail mistake(source, "expected a quorum like 'more than 1/2' or 'at least 75%'")
  Stated { rule: Quorum { share, text: source.text }, source }
}

pub fn read_abstentions(source: Source) -> Abstentions {
  phrase = phrase_of(source)
  fraction = phrase.strip_prefix("at most ")
    else fail mistake(source, "expected a limit on abstentions like 'at most 10%' or 'at most 1/3'")
  (numerator, denominator) = checked_fraction(fraction, source)
  if numerator > denominator { fail mistake(source, "abstentions can't be more than 100%") }
  Abstentions { numerator, denominator, text: source.text }
}

fn phrase_of(source: Source) -> Text {
  unicode.words(source.text).map(word => word.lower_ascii()).join(" ")
}

// Returns none unless the phrase begins with "more than" or "at least".
fn read_share(phrase: Str, source: Source) -> Share? {
  fraction = try (phrase.strip_prefix("more than ") else phrase.strip_prefix("at least "))
  (numerator, denominator) = checked_fraction(fraction, source)
  is_strict = phrase.starts_with("more than ")
  if numerator > denominator or (is_strict and numerator == denominator) {
    fail mistake(source, "not even a unanimous vote is {phrase}")
  }

  Share { numerator, denominator, is_strict }
}

fn checked_fraction(text: Str, source: Source) -> (Term, Term) {
  read_fraction(text) else fail mistake(
    source,
    "expected a share above zero, like 2/3 or 62.5%, with terms up to 1000000 or up to 4 decimals",
  )
}

fn read_fraction(text: Str) -> (Term, Term)? {
  if text.strip_suffix("%") is some(percent) {
    (whole, fraction) = percent.trim().cut('.')
    decimals = fraction else ""
    if decimals.size > 4 { return none }
    return (try read_term("{whole}{decimals}"), 100 * Int(10).pow(decimals.size))
  }

  (above, below) = text.cut('/')
  (try read_term(above.trim()), try read_term((try below).trim()))
}

fn read_term(digits: Str) -> Term? { Term.of(try digits.parse_digits(10)) }

fn threshold_of(text: Str) -> Threshold { read_threshold(Source { line: 1, text }).rule }

test "fractions and percentages are read exactly" {
  expect threshold_of("More  than 1/2") == ballot.majority
    and threshold_of("most votes") == :most_votes
  expect threshold_of("at least 2 / 3")
    == :share(Share { numerator: 2, denominator: 3, is_strict: false }, :all_voters)
  expect threshold_of("at least 66.7%")
    == :share(Share { numerator: 667, denominator: 1000, is_strict: false }, :all_voters)
  expect threshold_of("at least 100.0000 %") is :share(_, _)
}

test "a share may be of the votes cast" {
  expect threshold_of("more than 1 / 2  Of Votes Cast") == :share(ballot.over_half, :votes_cast)
}

test "any percentage of up to four decimals is that many millionths" (millionths: Term) {
  decimals = (millionths % 10_000).zero_pad(4)
  for places in 0..=4 {
    if decimals[places..].bytes.any(digit => digit != '0') { continue }
    percent = "{millionths / 10_000}.{decimals[..places]}"
    expect threshold_of("at least {percent.trim_suffix(".")}%") is :share(share, :all_voters)
      and share.numerator * 1_000_000 == millionths * share.denominator
  }
}

test "a threshold that's vague, empty or out of reach is refused" {
  text = each(
    "",
    "2/3",
    "at least",
    "at least 60",
    "at least 0%",
    "at least %",
    "at least 1/0",
    "at least -1/2",
    "at least 3/2",
    "more than 100%",
    "at least 1.23456%",
    "at least 1/99999999999999999999",
    "at least 6 0%",
    "at least of votes cast",
    "at least 1/2 of votes",
    "at least 1/2 of votes cast of votes cast",
    "more than 100% of votes cast",
    "most votes of votes cast",
  )

  expect threshold_of(text) fails Mistake { .. }
}

test "only a share above half rules out two winners" {
  expect can_pass_twice(threshold_of(each("at least 1/2", "more than 49.9%")))
  expect not can_pass_twice(threshold_of(each("more than 1/2", "at least 50.1%", "most votes")))
}
