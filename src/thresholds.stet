// Reads a voting threshold, such as "at least 2/3", "more than 62.5%" or "most votes".
import unicode
import ./ballot { Share, Source, Term, Threshold, can_pass_twice }
import ./clauses { mistake }

pub fn read_threshold(source: Source) -> Threshold {
  words = unicode.words(source.text).map(word => word.lower_ascii())
  phrase = words.join(" ")
  if phrase == "most votes" { return :most_votes }

  is_strict = phrase.starts_with("more than ")
  if not is_strict and not phrase.starts_with("at least ") {
    fail mistake(
      source,
      "expected a threshold like 'more than 1/2', 'at least 60%' or 'most votes'",
    )
  }

  (numerator, denominator) = read_fraction(words[2..].join(" ")) else fail mistake(
    source,
    "expected a share above zero, like 2/3 or 62.5%, with terms up to 1000000 or up to 4 decimals",
  )

  if numerator > denominator or (is_strict and numerator == denominator) {
    fail mistake(source, "not even a unanimous vote is {phrase}")
  }

  :share(Share { numerator, denominator, is_strict }, :all_voters)
}

fn read_fraction(text: Str) -> (Term, Term)? {
  if text.strip_suffix("%") is some(percent) {
    (whole, fraction) = percent.trim().cut('.')
    decimals = fraction else ""
    if decimals.size > 4 { return none }
    return (try read_term("{whole}{decimals}"), 100 * Int(10).pow(decimals.size))
  }

  (above, below) = text.cut('/')
  (try read_term(above.trim()), try read_term((try below).trim()))
}

fn read_term(digits: Str) -> Term? { Term.of(try digits.parse_digits(10)) }

fn threshold_of(text: Str) -> Threshold { read_threshold(Source { line: 1, text }) }

test "fractions and percentages are read exactly" {
  expect threshold_of("More  than 1/2") == ballot.majority
    and threshold_of("most votes") == :most_votes
  expect threshold_of("at least 2 / 3")
    == :share(Share { numerator: 2, denominator: 3, is_strict: false }, :all_voters)
  expect threshold_of("at least 66.7%")
    == :share(Share { numerator: 667, denominator: 1000, is_strict: false }, :all_voters)
  expect threshold_of("at least 100.0000 %") is :share(_, _)
}

test "any percentage of up to four decimals is that many millionths" (millionths: Term) {
  decimals = (millionths % 10_000).zero_pad(4)
  for places in 0..=4 {
    if decimals[places..].bytes.any(digit => digit != '0') { continue }
    percent = "{millionths / 10_000}.{decimals[..places]}"
    expect threshold_of("at least {percent.trim_suffix(".")}%") is :share(share, :all_voters)
      and share.numerator * 1_000_000 == millionths * share.denominator
  }
}

test "a threshold that's vague, empty or out of reach is refused" {
  text = each(
    "",
    "2/3",
    "at least",
    "at least 60",
    "at least 0%",
    "at least %",
    "at least 1/0",
    "at least -1/2",
    "at least 3/2",
    "more than 100%",
    "at least 1.23456%",
    "at least 1/99999999999999999999",
    "at least 6 0%",
  )

  expect threshold_of(text) fails clauses.Mistake { .. }
}

test "only a share above half rules out two winners" {
  expect can_pass_twice(threshold_of(each("at least 1/2", "more than 49.9%")))
  expect not can_pass_twice(threshold_of(each("more than 1/2", "at least 50.1%", "most votes")))
}
