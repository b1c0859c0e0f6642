// These tests run the real main on a simulated machine.
import server/scenarios { CommandResult, run_command }

// Runs a test's commands on a machine that has this draft in the file "draft".
fn with_draft(text: Str, scene: fn()) {
  scenarios.run(main, autostart: false, files: [("draft", text)], scene)
}

fn refused(message: Str) -> CommandResult {
  CommandResult { exit_code: 2, stderr: "ballotcheck: {message}\n" }
}

test "a sound draft passes, from a file or from standard input" with scenarios {
  text = "question a:\nquestion b:\nask if: a\nquestion c:"
  passed = CommandResult { stdout: "3 questions in 2 groups: 0 problems.\n" }
  with_draft(text, () => {
    expect run_command("draft") == passed
    expect run_command("-", input: text) == passed
  })
}

test "a draft that can't be read is refused" with scenarios {
  with_draft("question a:\nstatement: a requires b", () => {
    expect run_command("draft") == refused("line 2: there's no question named 'b'")
    expect run_command("missing") == refused("\"missing\": no such file or folder")
    expect run_command("-", input: "# Nothing yet.") == refused("the draft has no questions")
    scenarios.write_file("binary", [0xff, 0xfe])
    expect run_command("binary") == refused("the draft isn't plain text in UTF-8")
    expect run_command("").exit_code == 2
  })
}

test "each later vote that a condition depends on is reported once" with scenarios {
  expected = """
    LATER VOTE: asking b depends on c, which is voted on after it
        line 3: ask b if a or c or b or c is no
      There's no such result yet when it comes up, so that part counts as not met.

    LATER VOTE: asking b depends on its own result
        line 3: ask b if a or c or b or c is no
      There's no such result yet when it comes up, so that part counts as not met.

    3 questions in 1 group: 2 problems.

    """

  with_draft("question a:\nquestion b:\nask if: a or c or b or c is no\nquestion c:", () => {
    expect run_command("draft") == CommandResult { exit_code: 1, stdout: expected }
  })
}

test "a draft can't send commands to the terminal" with scenarios {
  with_draft("question a\u{1b}[2J:\nask if: a\u{1b}[2J", () => {
    printed = run_command("draft").stdout
    expect printed.contains("a\u{FFFD}[2J") and not printed.contains("\u{1b}")
  })
}
