// Drafts that the command refuses, since they could be read as another ballot than was meant.
import server/scenarios
import ./command { pair_passed, refused, run_on }

test "a word processor's line break doesn't hide a threshold" with scenarios {
  text = "question a:\nquestion b: B?\u{2028}threshold: at least 2/3\nstatement: a requires b"
  expect run_on(text)
    == refused("line 2: there's an unusual line break (U+2028), so retype it or remove it")
}

test "a threshold or a statement isn't lost in a question's wording" with scenarios {
  text = """
    question trams: Build trams?
    question levy: Raise a levy? threshold: at least 2/3
    statement: trams requires levy
    """

  advice = "so start a new line there, or reword it without the colon"
  expect run_on(text) == refused("line 2: the wording holds the label 'threshold:', {advice}")

  meant = text.replace(" threshold", "\nthreshold")
  expect run_on(meant).stdout.starts_with("CONTRADICTION: 5 ")
  expect run_on("question a:\nquestion b: B? statement: a requires b")
    == refused("line 2: the wording holds the label 'statement:', {advice}")
}

test "the threshold of a commented-out question doesn't go to the question above" with scenarios {
  text = """
    question levy:
    threshold: at least 2/3
    question trams:
    # question charge:
    threshold: at least 2/3
    statement: trams requires levy
    """

  expect run_on(text) == refused(
    "line 5: 'threshold' is below the commented-out question 'charge', so comment it out too, or move it above line 4 if it's meant for 'trams'"
  )

  meant = text.replace("charge:\n", "charge:\n# ")
  expect run_on(meant).stdout.starts_with("CONTRADICTION: 5 ")
}

test "a sum of money isn't split into two options" with scenarios {
  text = """
    question a:
    question fee:
    options: none, 2,500
    threshold: most votes
    statement: a requires fee is not none
    """

  expect run_on(text) == refused(
    "line 3: a comma between two digits is unclear, so write one number like 2500 or 2.5, or two options like 2, 500"
  )

  expect run_on(text.replace("2,500", "2500")) == pair_passed(200)
}

test "a share of votes cast is refused unless the draft allows abstentions" with scenarios {
  text = """
    question trams: Should the city build two tram lines?
      threshold: at least 60% of votes cast
    question levy: Should employers pay a parking levy?
    statement: trams requires levy
    """

  expect run_on(text) == refused(
    "line 2: 'of votes cast' only matters if members abstain, so add a line like 'abstentions: at most 10%' above the first question"
  )
}

test "the second option in a list isn't taken for a question of the same name" with scenarios {
  text = """
    question charge:
    question buses:
    question funding:
      options: levy, charge, grant
      threshold: most votes
    statement: buses excludes funding is levy or charge
    """

  expect run_on(text) == refused(
    "line 6: 'charge' is an option of 'funding', so write 'funding is charge', or 'charge is yes' if you mean a question"
  )

  spelled_out = text.replace("or charge", "or funding is charge")
  expect run_on(spelled_out).exit_code == 0
}

test "'levy or charge is no' isn't taken for 'levy is yes or charge is no'" with scenarios {
  text = """
    question trams:
    question levy:
    threshold: at least 2/3
    question charge:
    statement: trams excludes levy or charge is no
    """

  expect run_on(text) == refused(
    "line 5: 'levy' is unclear before 'or charge is no', so write 'levy is no' or 'levy is yes'"
  )

  meant = text.replace("levy or", "levy is no or")
  expect run_on(meant).stdout.starts_with("CONTRADICTION: 5 ")
  expect run_on(text.replace("levy or", "levy is yes or")).exit_code == 0
}

test "'and' is unclear after 'excludes'" with scenarios {
  text =
    "question trams:\nquestion levy:\nquestion charge:\nstatement: trams excludes levy and charge\n"
  expect run_on(text) == refused(
    "line 4: 'and' is unclear after 'excludes': use 'or' to exclude each, or parentheses to exclude only the combination"
  )
}

test "a wrong label is reported before a wrong name that's above it" with scenarios {
  text = """
    statement: trams requires lvey
    question trams:
    question levy:
      treshold: at least 2/3
    """

  expect run_on(text) == refused("line 4: there's no label 'treshold'")
}
