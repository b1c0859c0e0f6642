// These tests run the real main on a simulated machine. They cover its command line, its input and
// the characters that it prints. The tests of its findings and refusals are in end_to_end/.
import server/scenarios { run_command }
import ./end_to_end/command { passed, problems, refused, run_on }

test "a sound draft passes, from a file or from standard input" with scenarios {
  text = "question a:\nquestion b:\nask if: a\nquestion c:"
  expected = passed(
    "3 questions in 2 groups: 0 problems, 0 groups unchecked.\nThe search was for electorates of up to 200 voters.\n"
  )

  expect run_on(text) == expected
  scenarios.run(main, autostart: false, () => { expect run_command("-", input: text) == expected })
}

test "a draft that can't be read is refused" with scenarios {
  expect run_on("question a:\nstatement: a requires b")
    == refused("line 2: there's no question named 'b'")
  scenarios.run(main, autostart: false, () => {
    expect run_command("missing") == refused("\"missing\": no such file or folder")
    expect run_command("-", input: "# Nothing yet.") == refused("the draft has no questions")
    scenarios.write_file("binary", [0xff, 0xfe])
    expect run_command("binary") == refused("the draft isn't plain text in UTF-8")
    expect run_command("").exit_code == 2
  })
}

test "--help lists --full-size" with scenarios {
  scenarios.run(main, autostart: false, () => {
    expect run_command("--help").stdout.contains("\n  --full-size ")
  })
}

test "a draft whose lines end with a carriage return is checked in full" with scenarios {
  text = "question a: A?\nquestion b: B?\nquestion c: C?\nstatement: a and b requires c\n"
  expect run_on(text).exit_code == 1
  expect run_on(text.replace("\n", "\r")) == run_on(text)
}

test "a draft from Windows is read in any letter case, and quoted as it was typed" with scenarios {
  text = """
    \u{FEFF}# Saved on Windows.
    Default Threshold: At Least 2/3
    QUESTION Trams: Phase two: build trams?
    \tThreshold: More than 1/2
    Question Levy: Raise a levy?
    Statement: TRAMS Requires levy

    """

  expected = """
    CONTRADICTION: 5 consistent voters could adopt
        Trams is yes  (Phase two: build trams?)
        Levy is no  (Raise a levy?)
      although the draft says
        line 6: TRAMS Requires levy

      Question  Voters 1-3  Voters 4-5  Tally        Threshold                  Result
      Trams     yes         no          yes 3, no 2  More than 1/2, or else no  yes
      Levy      yes         no          yes 3, no 2  At Least 2/3, or else no   no

    2 questions in 1 group: 1 problem, 0 groups unchecked.
    The search was for electorates of up to 200 voters.

    """

  expect run_on(text.replace("\n", "\r\n")) == problems(expected)
}

test "marks of direction aren't printed, and aren't part of a name" with scenarios {
  text = """
    \u{200F}question trams: לבנות?\u{200F}
    question levy\u{200F}: \u{61C}ضريبة؟
      threshold: at least 2/3\u{200E}
    statement: trams\u{200E} requires levy
    """

  expected = """
    CONTRADICTION: 5 consistent voters could adopt
        trams is yes  (לבנות?)
        levy is no  (ضريبة؟)
      although the draft says
        line 4: trams requires levy

      Question  Voters 1-3  Voters 4-5  Tally        Threshold                  Result
      trams     yes         no          yes 3, no 2  more than 1/2, or else no  yes
      levy      yes         no          yes 3, no 2  at least 2/3, or else no   no

    2 questions in 1 group: 1 problem, 0 groups unchecked.
    The search was for electorates of up to 200 voters.

    """

  expect run_on(text) == problems(expected)
}

test "a draft can't send commands to the terminal" with scenarios {
  printed = run_on("question a\u{1b}[2J:\nask if: a\u{1b}[2J").stdout
  expect printed.contains("a\u{FFFD}[2J") and not printed.contains("\u{1b}")
}

test "other characters that change the direction of text are printed as U+FFFD" with scenarios {
  control = each(
    "\u{202A}",
    "\u{202B}",
    "\u{202C}",
    "\u{202D}",
    "\u{202E}",
    "\u{2066}",
    "\u{2067}",
    "\u{2068}",
    "\u{2069}",
  )
  expect run_on("question a{control}:\nask if: a{control}").stdout
    .starts_with("LATER VOTE: asking a\u{FFFD} depends")
}
